import ./notation { ch }

// Few numbers, so that generated spans often overlap and touch.
type Small = Int where 0 <= it <= 12

fn set_of(ends: [(Strand, Small, Small)]) -> Chapters {
  Chapters {
    spans: ends.map(((strand, a, b)) => Span { strand, first: min(a, b), last: max(a, b) }),
  }
}

// Lists a set's chapters in the slow and obvious way.
fn members(set: Chapters) -> List<Chapter> {
  var found = List<Chapter>()
  for strand in Strand.all {
    for number in 0..=12 {
      chapter = Chapter { strand, number }
      if set.has(chapter) { found.push(chapter) }
    }
  }

  found
}

test "sets agree with plain lists of their chapters" (
  some_ends: List<(Strand, Small, Small)>,
  other_ends: List<(Strand, Small, Small)>,
) {
  (a, b) = (set_of(some_ends), set_of(other_ends))
  expect a.list() == members(a) and a.count() == members(a).size
  expect a.minus(b).list() == members(a).filter(it => not b.has(it))
  expect a.within(b).list() == members(a).filter(it => b.has(it))
  expect a.covers(b) == members(b).all(it => a.has(it))
  expect (joined(a.spans) == joined(b.spans)) == (members(a) == members(b))
}

test "a side story isn't the chapter that has its number" {
  expect not ch("1-8").covers(ch("S1")) and not ch("S1-8").covers(ch("1"))
}

test "reading on past a gap doesn't cover it" {
  expect not ch("1-4, 6-9").covers(ch("4-6")) and ch("1-4, 6-9").covers(ch("4, 6"))
}
