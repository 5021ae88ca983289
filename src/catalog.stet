// A comic's editions, and which chapters each of their issues or volumes contains.
import calls { Edit, Seen }
import unicode
import server/backend { Tx, User }
import ../share/chapters { Chapter, Chapters, Span }
import ../share/notation
import ./comics { Comic }
import ./state { check_editor, State }

pub type Format = state.Format
pub type ReleaseNumber = state.ReleaseNumber

pub type ChapterCount = Int where 1 <= it <= 9_999, "Enter a number from 1 to 9,999."

pub data Release { key number: Int, name: Text, chapters: Chapters }
pub data EditionDetails { name: state.Name, format: Format = :magazine }
pub data Edition { key id: Int, details: EditionDetails, releases: List<Release> }

// `chapters` has every chapter that's in some release.
pub data Catalog { id: Int, comic: Comic, editions: List<Edition>, chapters: Chapters }

export query of_comic(_user: User, db: State, comic: Int) -> Catalog {
  editions = db.editions.all().under(comic).map(row => Edition {
    id: row.key().1,
    details: details_of(row.value()),
    releases: releases_of(db, comic, row.key().1, row.value()),
  })

  Catalog { id: comic, comic: comics.shown(db.comic(comic)), editions, chapters: db.listed(comic) }
}

fn details_of(saved: state.Edition) -> EditionDetails {
  EditionDetails { name: saved.name, format: saved.format }
}

fn releases_of(db: State, comic: Int, id: Int, edition: state.Edition) -> List<Release> {
  db.releases.all().under((comic, id)).map(row => shown(edition, row.key().2, row.value()))
}

pub fn shown(edition: state.Edition, number: Int, saved: state.Release) -> Release {
  Release { number, name: edition.name_of(number), chapters: saved.chapters }
}

// ## Editions

export mutation add_edition(
  edit db: State,
  edit tx: Tx,
  comic: Int,
  details: EditionDetails,
) -> Int {
  check_editor(tx.role)
  _ = db.comic(comic)
  id = db.new_catalog_id()
  save_edition(edit db, comic, id, details)
  id
}

export mutation update_edition(
  edit db: State,
  edit tx: Tx,
  comic: Int,
  id: Int,
  change: Edit<EditionDetails>,
) -> EditionDetails {
  check_editor(tx.role)
  details = change.over(details_of(db.edition(comic, id)))
  save_edition(edit db, comic, id, details)
  details
}

fn save_edition(edit db: State, comic: Int, id: Int, details: EditionDetails) {
  for row in db.editions.all().under(comic) {
    if row.key().1 != id and unicode.name_key(row.value().name) == unicode.name_key(details.name) {
      fail calls.invalid("This comic already has an edition with that name.", field: "name")
    }
  }

  db.editions.put((comic, id), state.Edition { name: details.name, format: details.format })
}

// Only an empty edition can go, so that one press can't wipe out its readers' progress.
export mutation remove_edition(edit db: State, edit tx: Tx, comic: Int, id: Int) {
  check_editor(tx.role)
  if db.releases.count_under((comic, id)) > 0 {
    fail calls.invalid("That edition still has issues or volumes. Remove those first.")
  }

  db.editions.remove((comic, id))
}

// ## Releases

// Adds one release. With `per_release`, it deals the chapters out over as many as that takes, so a
// magazine's back issues can be entered at once.
export mutation add_releases(
  edit db: State,
  edit tx: Tx,
  comic: Int,
  edition_id: Int,
  number: ReleaseNumber,
  contents: Text,
  per_release: ChapterCount? = none,
) {
  check_editor(tx.role)
  edition = db.edition(comic, edition_id)
  typed = read_spans(contents, field: "contents")
  sets = if per_release is some(count) { deal(typed, count) } else { [chapters.joined(typed)] }
  var next = Int(number)
  for set in sets {
    if ReleaseNumber.of(next) is none {
      fail calls.invalid("The numbers would go past 999,999.", field: "number")
    }

    if db.releases.has((comic, edition_id, next)) {
      fail calls.invalid("{edition.name_of(next)} is already listed.", field: "number")
    }

    db.set_release((comic, edition_id, next), state.Release { chapters: set })
    next += 1
  }
}

// Deals the chapters out in the order that they were typed.
fn deal(typed: [Span], per_release: ChapterCount) -> List<Chapters> {
  var run = Set<Chapter>()
  for span in typed {
    for number in span.first..=span.last {
      chapter = Chapter { strand: span.strand, number }
      if not run.add(chapter) {
        name = notation.describe(Chapters { spans: [chapter.span()] })
        fail calls.invalid("This run has {name} twice.", field: "contents")
      }
    }
  }

  run.into_list().chunks(per_release).map(batch => chapters.joined(batch.map(it => it.span())))
}

export mutation correct_release(
  edit db: State,
  edit tx: Tx,
  comic: Int,
  edition_id: Int,
  number: Int,
  change: Edit<Text>,
) -> Text {
  check_editor(tx.role)
  key = (comic, edition_id, number)
  typed = change.over(notation.write(db.release(key).chapters))
  corrected = chapters.joined(read_spans(typed))
  db.set_release(key, state.Release { chapters: copy corrected })
  notation.write(corrected)
}

// Readers' ticks are left alone, so adding a release again under its number undoes this.
export mutation remove_releases(
  edit db: State,
  edit tx: Tx,
  comic: Int,
  edition_id: Int,
  seen: Seen<List<Release>>,
) {
  check_editor(tx.role)
  edition = db.edition(comic, edition_id)
  keys = seen.value.map(release => (comic, edition_id, release.number))
  seen.check_unchanged(keys.map(key => shown(edition, key.2, db.release(key))))
  for key in keys { db.set_release(key, none) }
}

fn read_spans(text: Str, field: Str? = none) -> List<Span> {
  if notation.parse_in_order(text) is some(spans) and not spans.is_empty() { return spans }
  fail calls.invalid(notation.hint, field)
}
