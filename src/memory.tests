// How much memory the queries take when posts declare, or inherit, a great many chapters.
import tasks
import server/backend { fake_user }
import server/saved_state { fake_tx }
import ../share/chapters { Chapters }
import ../share/notation { ch }
import ./conversations
import ./library
import ./posts
import ./sections
import ./state { State }
import ./talk
import ./unlocked

type NearTheTop = Int where 0 <= it <= 2

// `parent` picks one of the earlier posts.
data Branch { parent: u8, adds_chapter: Bool }

// This takes about 24 KB.
fn scattered() -> Chapters { ch(List.filled_by(1_000, at => "{at * 2 + 1}").join(",")) }

// Ann has read everything, and writes one conversation.
fn board_with(branches: [Branch], is_scattered: fn(Int) -> Bool) -> State {
  var db = state.empty_state()
  tx = fake_tx("ann", Moment.epoch())
  db.comics.put(1, state.Comic { title: "Comic", blurb: "", color: :red })
  db.editions.put((1, 1), state.Edition { name: "Books", format: :books })
  db.releases.put((1, 1, 1), state.Release { chapters: ch("0-9999") })
  db.tick(tx, 1, [(1, 1, ch("0-9999"))])
  for at, branch in branches {
    parent: Text? = if at == 0 { none } else { "{Int(branch.parent) % at}" }
    own = if branch.adds_chapter { ch("{at * 2}") } else { Chapters {} }
    declared = if is_scattered(at) { scattered() } else { own }
    words = state.Words { title: "Title", body: "Body" }
    db.add_post(tx, db.writer(tx, 1), "{at}", parent, words, declared)
  }

  db
}

fn ask_for_every_list(db: State) {
  ann = fake_user("ann")
  _ = (library.list(ann, db), talk.list(ann, db, 1, :everything, "body", 1))
  _ = (unlocked.tally(ann, db, 1), posts.own_hidden(ann, db, 1))
  _ = (
    sections.list(ann, db, 1, 1),
    sections.get(ann, db, 1, 1, :release(1), :everything, "body", 1),
  )
}

// Otherwise a few bytes from one member would cost every reader thousands.
test "a query's memory goes by what was written, and not by how many replies inherit it" (
  branches: [Branch; 60],
  scattered_at: NearTheTop,
) {
  db = board_with(branches, at => at == scattered_at)
  tasks.isolated(limits: tasks.Limits { memory: 1 << 20 }, () => {
    ask_for_every_list(db)
    _ = conversations.get(fake_user("ann"), db, 1, "0")
  })
}

test "no list holds the chapters of all of a comic's posts at once" {
  db = board_with(List.filled(60, Branch { parent: 0, adds_chapter: false }), _ => true)
  tasks.isolated(limits: tasks.Limits { memory: 1 << 20 }, () => ask_for_every_list(db))
}
