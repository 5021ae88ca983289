// A member's own reading: the releases that they've ticked, and the chapters that those add up to.
import server/backend { Tx, User }
import ../share/chapters { Chapters }
import ./catalog { Release }
import ./state { ReleaseKey, State }

pub data ReleaseId { comic: Int, edition: Int, number: Int }

// `unconfirmed` has the chapters that an editor has added to the release since it was ticked.
pub data Ticked { id: ReleaseId, unconfirmed: Chapters }

pub data NamedRelease { id: ReleaseId, edition: Text, release: Release }

// `last` was ticked most recently, and `next` is the first unticked release after it in its
// edition.
pub data Progress {
  finished: Chapters,
  ticked: List<Ticked>,
  last: NamedRelease?,
  next: NamedRelease?,
}

export query progress(user: User, db: State, comic: Int) -> Progress {
  reader = db.reader(user, comic)
  in_order = db.finished_in_order(reader)
  last = in_order.last()?.key
  Progress {
    finished: reader.finished,
    ticked: in_order.map(it => Ticked {
      id: id_of(it.key),
      unconfirmed: db.release(it.key).chapters.minus(it.chapters),
    }),
    last: last.map(key => named(db, key)),
    next: next_up(db, in_order).map(key => named(db, key)),
  }
}

fn next_up(db: State, in_order: [state.FinishedRelease]) -> ReleaseKey? {
  last = try in_order.last()?.key
  ticked = Set.of(in_order.map(it => it.key))
  later = db.releases.all().under((last.0, last.1)).after(last).keys()
  later.first_where(key => not ticked.has(key))
}

fn id_of(key: ReleaseKey) -> ReleaseId { ReleaseId { comic: key.0, edition: key.1, number: key.2 } }

fn named(db: State, key: ReleaseKey) -> NamedRelease {
  edition = db.edition(key.0, key.1)
  release = catalog.shown(edition, key.2, db.release(key))
  NamedRelease { id: id_of(key), edition: edition.name, release }
}

// `shown` has the chapters that the reader's screen asked about, or is none to untick the release.
// If an editor has added a chapter since, that one isn't finished.
export mutation set_ticked(edit db: State, edit tx: Tx, id: ReleaseId, shown: Chapters?) {
  claim if succeeds and shown is some(on_screen) {
    db.has_ticked_just(old db, tx.user_id, id.comic, [(id.edition, id.number, on_screen)])
  }

  match shown {
    some(on_screen) => db.tick(tx, id.comic, [(id.edition, id.number, on_screen)])
    none => db.untick(tx, id.comic, id.edition, id.number)
  }
}

export mutation tick_all(
  edit db: State,
  edit tx: Tx,
  comic: Int,
  edition: Int,
  shown: List<Release>,
) {
  claim if succeeds {
    db.has_ticked_just(
      old db,
      tx.user_id,
      comic,
      shown.map(it => (edition, it.number, it.chapters)),
    )
  }

  db.tick(tx, comic, shown.map(release => (edition, release.number, release.chapters)))
}

export mutation untick_all(
  edit db: State,
  edit tx: Tx,
  comic: Int,
  edition: Int,
  numbers: List<Int>,
) {
  for number in numbers { db.untick(tx, comic, edition, number) }
}
