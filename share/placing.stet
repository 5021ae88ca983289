// The sections into which an edition divides a comic's talk, and which one a set of chapters goes
// in.
import ./chapters { Chapter, Chapters, Span }

pub type Section = no_spoilers | release(number: Int) | not_in_edition

// Sections go in the order of their cases, and releases by number.
pub fn Section.is_before(self, other: Section) -> Bool {
  match (self, other) {
    (:not_in_edition, _) | (_, :no_spoilers) => false
    (:release(number), :release(other_number)) => number < other_number
    else => true
  }
}

pub fn earlier_of(a: Section, b: Section) -> Section {
  if a.is_before(b) { a } else { b }
}

pub fn later_of(a: Section, b: Section) -> Section {
  if a.is_before(b) { b } else { a }
}

// The section in which an edition first lists each chapter. With this, placing a post takes no
// longer for an edition that has more releases.
pub type Placer { first_listed: List<Section> }
  claim @first_listed.size == 2 * strand_size

const strand_size = 10_000

fn slot(chapter: Chapter) -> Int { Int(chapter.strand) * strand_size + chapter.number }

fn Placer.section_of(self, chapter: Chapter) -> Section { @first_listed[slot(chapter)] }

// The edition lists the chapter in this section or an earlier one.
pub spec fn Placer.has_listed(self, section: Section, chapter: Chapter) -> Bool {
  not section.is_before(@section_of(chapter))
}

// Takes the number and the chapters of each of an edition's releases.
pub fn Placer.new(releases: [(Int, Chapters)]) -> Placer {
  claim result.is_for(releases)

  var placer = Placer { first_listed: List.filled(2 * strand_size, Section.not_in_edition) }
  for (number, listed) in releases { placer.add(:release(number), listed) }
  placer
}

pub spec fn Placer.is_for(self, releases: [(Int, Chapters)]) -> Bool {
  every section: Section, chapter: Chapter {
    @has_listed(section, chapter) == match section {
      :no_spoilers => false
      :release(number) => releases.any(it => it.0 <= number and it.1.has(chapter))
      :not_in_edition => true
    }
  }
}

fn Placer.add(edit self, section: Section, listed: Chapters) {
  claim every chapter: Chapter {
    was = (old self).section_of(chapter)
    @section_of(chapter) == if listed.has(chapter) { earlier_of(was, section) } else { was }
  }

  for span in listed.spans {
    invariant @first_listed.size == 2 * strand_size

    start = slot(Chapter { strand: span.strand, number: span.first })
    for at in start..=start + span.last - span.first {
      @first_listed[at] = earlier_of(@first_listed[at], section)
    }
  }
}

// Returns the first section by which the edition has listed all of `needed`.
pub fn Placer.section_for(self, needed: Chapters) -> Section {
  claim every section: Section {
    (not section.is_before(result)) == (every chapter: Chapter {
      if needed.has(chapter) { @has_listed(section, chapter) }
    })
  }

  var latest = Section.no_spoilers
  for done, span in needed.spans {
    invariant every section: Section {
      (not section.is_before(latest)) == (every chapter: Chapter {
        if needed.spans[..done].any(it => it.has(chapter)) { @has_listed(section, chapter) }
      })
    }

    latest = later_of(latest, @section_of(@last_listed_in(span)))
  }

  latest
}

// Returns a chapter of the span that the edition lists no earlier than any other.
fn Placer.last_listed_in(self, span: Span) -> Chapter {
  claim span.has(result)
  claim every chapter: Chapter {
    if span.has(chapter) { @has_listed(@section_of(result), chapter) }
  }

  var last = Chapter { strand: span.strand, number: span.first }
  for number in span.first..=span.last {
    next = Chapter { strand: span.strand, number }
    if @section_of(last).is_before(@section_of(next)) { last = next }
  }

  last
}
