// Sets of chapters. A chapter is the same in every edition of a comic, so these are what releases,
// readers and posts are compared by.

// Side stories are numbered apart from the main story, since an edition may skip them.
pub type Strand = main | side
pub type Number = Int where 0 <= it <= 9_999

pub data Chapter { strand: Strand, number: Number }

// A run of chapters, including both of its ends.
pub data Span { strand: Strand, first: Number, last: Number } where first <= last

// A reader who is a thousand chapters in takes one span. Every function here is right for any spans
// at all, and gives back ones that are in order and don't touch, so that `==` can compare them.
pub data Chapters { spans: List<Span> = [] }

pub fn Span.has(self, chapter: Chapter) -> Bool {
  @strand == chapter.strand and @first <= chapter.number <= @last
}

pub fn Chapters.has(self, chapter: Chapter) -> Bool { @spans.any(span => span.has(chapter)) }

pub fn Chapters.is_empty(self) -> Bool { @spans.is_empty() }

// Its spans are in order and don't touch.
pub spec fn Chapters.is_tidy(self) -> Bool { are_apart(@spans) }

spec fn are_apart(spans: [Span]) -> Bool {
  every later in 0..spans.size {
    every earlier in 0..later { spans[earlier].is_before(spans[later]) }
  }
}

fn Span.is_before(self, other: Span) -> Bool {
  Int(@strand) < Int(other.strand) or (@strand == other.strand and @last + 1 < other.first)
}

// Sorts the spans, and joins those that overlap or touch.
pub fn joined(spans: [Span]) -> Chapters {
  claim every chapter: Chapter { result.has(chapter) == spans.any(span => span.has(chapter)) }
  claim result.is_tidy()

  sorted = spans.sorted_by(span => (Int(span.strand), span.first))
  var runs = List<Span>()
  for at, span in sorted {
    invariant every chapter: Chapter {
      runs.any(it => it.has(chapter)) == sorted[..at].any(it => it.has(chapter))
    }

    invariant every run in runs {
      every later in sorted[at..] {
        Int(run.strand) < Int(later.strand)
          or (run.strand == later.strand and run.first <= later.first)
      }
    }

    if runs.last() is some(run)
        and run.strand == span.strand
        and run.first <= span.first <= run.last + 1 {
      runs[runs.size - 1] = Span { ..run, last: max(run.last, span.last) }
    } else {
      runs.push(span)
    }
  }

  Chapters { spans: runs }
}

// Returns the chapters that are in either set.
pub fn Chapters.plus(self, other: Chapters) -> Chapters {
  claim every chapter: Chapter { result.has(chapter) == (@has(chapter) or other.has(chapter)) }
  claim result.is_tidy()

  joined(@spans + other.spans)
}

// Returns the chapters that are in both sets.
pub fn Chapters.within(self, other: Chapters) -> Chapters {
  claim every chapter: Chapter {
    result.has(chapter) == (@has(chapter) and other.has(chapter))
  }

  joined(@spans.flat_map(span => other.spans.filter_map(it => span.overlap(it))))
}

fn Span.overlap(self, other: Span) -> Span? {
  (first, last) = (max(@first, other.first), min(@last, other.last))
  if @strand == other.strand and first <= last {
    Span { strand: @strand, first, last }
  } else {
    none
  }
}

// Returns whether every one of `needed` is in this set. This is the test that hides a post.
pub fn Chapters.covers(self, needed: Chapters) -> Bool {
  claim result == (every chapter: Chapter {
    if needed.has(chapter) { @has(chapter) }
  })

  needed.spans.all(span => @covers_span(span))
}

fn Chapters.covers_span(self, needed: Span) -> Bool {
  claim result == (every chapter: Chapter {
    if needed.has(chapter) { @has(chapter) }
  })

  var next = Chapter { strand: needed.strand, number: needed.first }
  loop {
    found = @spans.first_where(span => span.has(next)) else return false
    if found.last >= needed.last { return true }
    next.number = found.last + 1
  }
}

// Returns the chapters of this set that aren't in the other.
pub fn Chapters.minus(self, other: Chapters) -> Chapters {
  joined(@list().filter(chapter => not other.has(chapter)).map(chapter => chapter.span()))
}

pub fn Chapter.span(self) -> Span { Span { strand: @strand, first: @number, last: @number } }

pub fn Chapters.list(self) -> List<Chapter> {
  var listed = List<Chapter>()
  for span in joined(@spans).spans {
    for number in span.first..=span.last { listed.push(Chapter { strand: span.strand, number }) }
  }

  listed
}

pub fn Chapters.count(self) -> Int { joined(@spans).spans.sum(span => span.last - span.first + 1) }

// ## Proofs

// So the way in which a set is written says nothing about how it was put together.
pub proof fn tidy_sets_have_one_form(a: Chapters, b: Chapters) {
  require a.is_tidy() and b.is_tidy()
  require every chapter: Chapter { a.has(chapter) == b.has(chapter) }
  claim identical(a, b)

  prove every span in a.spans { b.spans.has(span) } by { has_same_span(a, b, span) }
  prove every span in b.spans { a.spans.has(span) } by { has_same_span(b, a, span) }

  // Both lists are in order, so having the same spans makes them equal.
  same_members_sorted(a.spans, b.spans, (x, y) => x.is_before(y))
}

proof fn has_same_span(a: Chapters, b: Chapters, span: Span) {
  require a.is_tidy() and b.is_tidy() and a.spans.has(span)
  require every chapter: Chapter { a.has(chapter) == b.has(chapter) }
  claim b.spans.has(span)

  start = Chapter { strand: span.strand, number: span.first }
  if b.spans.first_where(it => it.has(start)) is some(other) {
    ends_are_gaps(a, span)
    ends_are_gaps(b, other)
  }
}

proof fn ends_are_gaps(set: Chapters, span: Span) {
  require set.is_tidy() and set.spans.has(span)
  claim if span.first > 0 {
    not set.has(Chapter { strand: span.strand, number: span.first - 1 })
  }

  claim if span.last < 9_999 {
    not set.has(Chapter { strand: span.strand, number: span.last + 1 })
  }
}
