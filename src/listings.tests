// These start from rows as they were saved before earlier listings were kept.
import server/backend { fake_user }
import ../share/notation { ch }

const volume = (1, 2, 1)

// Bo ticked the volume while it was mistyped as 1-80, and it has been corrected to 1-8.
fn saved_earlier() -> State {
  var db = State {}
  db.comics.insert(1, Comic { title: "Tidewalker", blurb: "", color: :red })
  db.releases.insert(volume, Release { chapters: ch("1-8") })
  db.ticks.insert(("bo", 1, 2, 1), Tick { chapters: ch("1-80"), turn: 1 })
  db
}

fn State.finished_by_bo(self) -> Chapters { @reader(fake_user("bo"), 1).finished }

test "an old tick goes on counting, but not for a chapter that its release had lost" {
  var db = saved_earlier()
  expect db.finished_by_bo() == ch("1-8")
  if each(false, true) { db.set_release(volume, none) }
  db.set_release(volume, Release { chapters: ch("1-9") })
  expect db.finished_by_bo() == ch("1-8")
}

test "an old tick has to be confirmed if nobody knows what its release had when it was removed" {
  var db = saved_earlier()
  db.releases.remove(volume)
  db.set_release(volume, Release { chapters: ch("1-9") })
  expect db.finished_by_bo().is_empty()
  db.tick(saved_state.fake_tx("bo", Moment.epoch()), 1, [(2, 1, ch("1-9"))])
  expect db.finished_by_bo() == ch("1-9")
}
