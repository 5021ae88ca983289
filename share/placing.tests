import ./chapters { Strand }
import ./notation { ch }

test "chapters go in the first release by which all of them have been listed" {
  placer = Placer([(1, ch("1-4")), (2, ch("5-8, S1")), (4, ch("1-9"))])
  expect placer.section_for(ch("")) == :no_spoilers
  expect placer.section_for(ch("4")) == :release(1)
  expect placer.section_for(ch("2, S1")) == :release(2)
  expect placer.section_for(ch("1-9")) == :release(4)
  expect placer.section_for(ch("9-10")) == :not_in_edition
  expect placer.section_for(ch("S2")) == :not_in_edition
}

test "releases go by their numbers, and not by their chapters or the order in which they're given" {
  placer = Placer([(2, ch("1-6")), (1, ch("5-8"))])
  expect placer.section_for(ch("6-7")) == :release(1)
  expect placer.section_for(ch("2, 7")) == :release(2)
}

test "the ends of the main story and of the side stories are kept apart" {
  placer = Placer([(0, ch("9999")), (999_999, ch("S0, S9999"))])
  expect placer.section_for(ch("9999")) == :release(0)
  expect placer.section_for(ch("S0")) == :release(999_999)
  expect placer.section_for(ch("S9999")) == :release(999_999)
  expect placer.section_for(ch("0")) == :not_in_edition
}

test "an edition with no releases has only its first and last sections" {
  expect Placer([]).section_for(ch("")) == :no_spoilers
  expect Placer([]).section_for(ch("1")) == :not_in_edition
}

// Few numbers, so that generated releases often overlap.
type Small = Int where 0 <= it <= 5
type Ends = List<(Strand, Small, Small)>

fn set_of(ends: Ends) -> Chapters {
  chapters.joined(ends.map(((strand, a, b)) => Span { strand, first: min(a, b), last: max(a, b) }))
}

test "a section is the one that adding up the releases in turn gives" (
  contents: [Ends; 4],
  ends: Ends,
) {
  needed = set_of(ends)
  var expected = if needed.is_empty() { Section.no_spoilers } else { Section.not_in_edition }
  var releases = List<(Int, Chapters)>(), so_far = Chapters {}
  for number, listed in contents {
    releases.push((number, set_of(listed)))
    so_far = so_far.plus(set_of(listed))
    if expected is :not_in_edition and so_far.covers(needed) { expected = :release(number) }
  }

  expect Placer(releases).section_for(needed) == expected
  expect Placer(releases.reversed()).section_for(needed) == expected
}
