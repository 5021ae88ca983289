// The talk volume by volume: an edition's sections, and what a reader has to read in each.
part proofs/sections

import server/backend { Tx, User }
import ../share/filtering { Filter, Search }
import ../share/placing { Section }
import ./places { Place }
import ./state { Reader, State }
import ./talk { TalkPage }
import ./threads

// `unread` counts posts.
pub data Row { key section: Section, conversations: Int, posts: Int, unread: Int }

// `edition` is only none if the comic has no editions.
pub data Contents { edition: Int?, rows: List<Row> }

// Lists the sections that have posts, in order. Unless `edition` is one of the comic's, it uses
// that of the reader's last release, or else the first.
export query list(user: User, db: State, comic: Int, edition: Int? = none) -> Contents {
  reader = db.reader(user, comic)
  chosen = chosen_edition(db, reader, edition) else return Contents { edition: none, rows: [] }
  placed = places.in_edition(db, reader, chosen)
  unread = threads.unread_among(db, reader, placed.map(it => it.post))
  Contents { edition: chosen, rows: rows_for(placed, Set.of(unread)) }
}

fn chosen_edition(db: State, reader: Reader, asked: Int?) -> Int? {
  if asked is some(id) and db.editions.has((reader.comic, id)) { return id }
  if db.finished_in_order(reader).last() is some(last) { return last.key.1 }
  db.editions.all().under(reader.comic).keys().first()?.1
}

fn rows_for(placed: [Place], unread: Set<Text>) -> List<Row> {
  var rows = places.by_section(placed).map((section, posts) => Row {
    section,
    conversations: Set.of(posts.map(it => it.conversation)).size,
    posts: posts.size,
    unread: posts.count(it => unread.has(it.id)),
  })

  rows.sort_with((a, b) => a.section.is_before(b.section))
  rows
}

// `unread` counts all of the section's unread posts, whichever of them `talk` has. `previous` and
// `next` are the nearest sections that have posts.
pub data SectionPage { talk: TalkPage, unread: Int, previous: Section?, next: Section? }

export query get(
  user: User,
  db: State,
  comic: Int,
  edition: Int,
  section: Section,
  show: Filter = :everything,
  search: Search = "",
  page: Int = 1,
) -> SectionPage {
  reader = db.reader(user, comic)
  db.check_section(comic, edition, section)
  page_of(db, user, reader, places.in_edition(db, reader, edition), section, show, search, page)
}

fn page_of(
  db: State,
  user: User,
  reader: Reader,
  placed: [Place],
  section: Section,
  show: Filter,
  search: Search,
  page: Int,
) -> SectionPage {
  posts = places.posts_in(placed, section)
  conversations = threads.cut_down_to(posts, placed.map(it => it.post))
  (previous, next) = neighbors(placed, section)
  SectionPage {
    talk: talk.list_of(db, user, reader, conversations, show, search, page),
    unread: threads.unread_among(db, reader, posts).size,
    previous,
    next,
  }
}

fn neighbors(placed: [Place], section: Section) -> (Section?, Section?) {
  var previous: Section? = none, next: Section? = none
  for place in placed {
    if place.is_deleted { continue }
    other = place.section
    if other.is_before(section) { previous = placing.later_of(previous else other, other) }
    if section.is_before(other) { next = placing.earlier_of(next else other, other) }
  }

  (previous, next)
}

export mutation mark_read(edit db: State, edit tx: Tx, comic: Int, edition: Int, section: Section) {
  // Only the catalog decides whether it's refused.
  claim succeeds
    == ((old db).comics.has(comic)
      and (old db).editions.has((comic, edition))
      and (if section is :release(number) { (old db).releases.has((comic, edition, number)) }))

  claim db.differs_only_in_read_marks(old db)
  claim if succeeds and (old db).is_valid() and (old db).writer(old tx, comic) returns caller {
    every member: Text, id: Text {
      db.has_read_mark(member, id)
        == ((old db).has_read_mark(member, id)
          or (member == tx.user_id and places.is_in(old db, caller, edition, section, id)))
    }
  }

  // This is the harm that mustn't happen: talk that's unlocked later would arrive already read.
  claim if (old db).is_valid() {
    every member: Text, id: Text {
      if member != tx.user_id or not (old db).is_shown_to(member, id) {
        db.has_read_mark(member, id) == (old db).has_read_mark(member, id)
      }
    }
  }

  reader = db.writer(tx, comic)
  db.check_section(comic, edition, section)
  posts = places.posts_in(places.in_edition(db, reader, edition), section)
  proof if db.is_valid() {
    places.sections_follow_the_rule(db, reader, edition, section)
  }

  db.add_read_marks(tx, posts)
}
