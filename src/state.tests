// These tests break each rule in rules.stet on purpose. The mutations never do, so nothing else
// would notice if a rule were weakened or removed.
import ../share/notation { ch }

// Returns whether the rules let `user_id` make this edit.
fn is_allowed(user_id: Str, role: Role = :member, make_edit: fn(edit State)) -> Bool {
  before = sample_state()
  var after = copy before, tx = saved_state.fake_tx(user_id, Moment.epoch(), role.rank())
  make_edit(edit after)
  saved_state.run_rules(before, after, edit tx)
  tx.broken_rule is none
}

fn comic(title: Name) -> Comic { Comic { title, blurb: "", color: :red } }

fn sample_state() -> State {
  var sample = State {}
  sample.comics.insert(1, comic("Tidewalker"))
  sample.ticks.insert(("ann", 1, 2, 1), Tick { chapters: ch("1-4"), turn: 1 })
  sample
}

test "only an admin can set someone else's name" {
  expect is_allowed("ann", db => db.names.put("ann", "Ann"))
  expect not is_allowed("bo", each(:member, :editor), db => db.names.put("ann", "Ann"))
  expect is_allowed("bo", :admin, db => db.names.put("ann", "Ann"))
}

test "only editors change the catalog" {
  role = each(Role.member, Role.editor)
  is_editor = role is :editor
  expect is_allowed("ann", role, db => db.comics.put(each(1, 2), comic("X"))) == is_editor
  expect is_allowed("ann", role, db => db.comics.remove(1)) == is_editor
  books = Edition { name: "Books", format: :books }
  expect is_allowed("ann", role, db => db.editions.put((1, 2), books)) == is_editor
  volume = Release { chapters: ch("1-80") }
  expect is_allowed("ann", role, db => db.releases.put((1, 2, 1), volume)) == is_editor
}

test "only I can tick or untick my reading" {
  (who, tick) = (each("ann", "bo"), Tick { chapters: ch("5-8"), turn: 2 })
  expect is_allowed(who, :admin, db => db.ticks.put(("ann", 1, 2, each(1, 2)), tick))
    == (who == "ann")
  expect is_allowed(who, :admin, db => db.ticks.remove(("ann", 1, 2, 1))) == (who == "ann")
}
