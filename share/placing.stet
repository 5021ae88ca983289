// The sections into which an edition divides a comic's talk, and which one a set of chapters goes
// in.
import ./chapters { Chapter, Chapters, Strand }

pub type Section = no_spoilers | release(number: Int) | not_in_edition

// Sections go in the order of their cases, and releases by number.
pub fn Section.is_before(self, other: Section) -> Bool {
  match (self, other) {
    (:not_in_edition, _) | (_, :no_spoilers) => false
    (:release(number), :release(other_number)) => number < other_number
    else => true
  }
}

pub fn earlier_of(a: Section, b: Section) -> Section {
  if a.is_before(b) { a } else { b }
}

pub fn later_of(a: Section, b: Section) -> Section {
  if a.is_before(b) { b } else { a }
}

// The section in which an edition first lists each chapter. With this, placing a post takes no
// longer for an edition that has more releases.
pub type Placer { first_listed: List<Section> }

const strand_size = 10_000

fn slot(strand: Strand, number: chapters.Number) -> Int { Int(strand) * strand_size + number }

// Takes the number and the chapters of each of an edition's releases.
pub fn Placer.new(releases: [(Int, Chapters)]) -> Placer {
  var first_listed = List.filled(2 * strand_size, Section.not_in_edition)
  for (number, listed) in releases {
    section = Section.release(number)
    for span in listed.spans {
      for at in slot(span.strand, span.first)..=slot(span.strand, span.last) {
        if section.is_before(first_listed[at]) { first_listed[at] = section }
      }
    }
  }

  Placer { first_listed }
}

// Returns the first section by which the edition has listed all of `needed`.
pub fn Placer.section_for(self, needed: Chapters) -> Section {
  var latest = Section.no_spoilers
  for span in needed.spans {
    for at in slot(span.strand, span.first)..=slot(span.strand, span.last) {
      latest = later_of(latest, @first_listed[at])
    }
  }

  latest
}
