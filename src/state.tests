// These tests break each rule in rules.stet on purpose. The mutations never do, so nothing else
// would notice if a rule were weakened or removed.
import ../share/notation { ch }

// Returns whether the rules let `user_id` make this edit.
fn is_allowed(user_id: Str, role: Role = :member, make_edit: fn(edit State)) -> Bool {
  is_allowed_in(sample_state(), user_id, role, make_edit)
}

fn is_allowed_in(before: State, user_id: Str, role: Role, make_edit: fn(edit State)) -> Bool {
  var after = copy before, tx = saved_state.fake_tx(user_id, Moment.epoch(), role.rank())
  make_edit(edit after)
  saved_state.run_rules(before, after, edit tx)
  tx.broken_rule is none
}

fn comic(title: Name) -> Comic { Comic { title, blurb: "", color: :red } }

pub fn empty_state() -> State { State {} }

// Everyone has finished chapters 1 to 12, so that no edit is refused just because a post is hidden.
fn sample_state() -> State {
  var sample = State {}
  sample.comics.insert(1, comic("Tidewalker"))
  sample.releases.insert((1, 2, 1), Release { chapters: ch("1-8") })
  sample.releases.insert((1, 2, 2), Release { chapters: ch("5-12") })
  sample.ticks.insert(("ann", 1, 2, 1), Tick { chapters: ch("1-4"), turn: 1 })
  sample.releases.insert((1, 3, 1), Release { chapters: ch("1-12") })
  for reader in ["ann", "bo", "cy", "ed"] {
    sample.ticks.insert((reader, 1, 3, 1), Tick { chapters: ch("1-12"), turn: 0 })
  }

  sample.posts.insert("p", post_by("ann"))
  sample.words.insert("p", Words { title: "Hello", body: "Hello" })
  sample.reports.insert(("p", "bo"), Report { reason: :spoiler })
  sample
}

fn post_by(author_id: Str, parent: Text? = none) -> Post {
  Post {
    comic: 1,
    conversation: "p",
    parent,
    number: if parent is none { 0 } else { 1 },
    author_id,
    written_at: Moment.epoch(),
    gives_away: ch("1-4"),
  }
}

test "only an admin can set someone else's name" {
  expect is_allowed("ann", db => db.names.put("ann", "Ann"))
  expect not is_allowed("bo", each(:member, :editor), db => db.names.put("ann", "Ann"))
  expect is_allowed("bo", :admin, db => db.names.put("ann", "Ann"))
}

test "nobody new gets a name that can't be read" {
  expect not is_allowed("bo", db => db.names.put("bo", each<UserName>("\u{3164}", "\u{202e}oB")))
}

test "nobody new gets another's name, apart from the admins who are added at startup" {
  var before = State {}
  for id in ["ann", "twin"] { before.names.insert(id, "Ann") }
  taken = each<UserName>("Ann", " ann ", "ADMIN", "An\u{200b}n", "Admin\u{ad}")
  expect not is_allowed_in(before, "bo", :member, db => db.names.put("bo", taken))
  expect not is_allowed_in(before, "ann", :admin, db => db.names.put("bo", taken))
  expect not is_allowed_in(before, "ann", :admin, db => db.names.put("ann", "Admin"))
  expect not is_allowed_in(before, "ann", :admin, db => {
    for id in ["bo", "cy"] { db.names.put(id, "Bo") }
  })

  expect is_allowed_in(before, "bo", :member, db => db.names.put("bo", "Anna"))
  expect is_allowed_in(before, "ann", :admin, db => db.names.put("twin", "ann"))
  before.names.insert("disguised", "An\u{200b}n")
  expect not is_allowed_in(before, "ann", :admin, db => db.names.put("disguised", "Ann"))
  before.names.insert("first", "Admin")
  expect is_allowed_in(before, "second", :admin, db => db.names.put("second", "Admin"))
}

test "only editors change the catalog" {
  role = each(Role.member, Role.editor)
  is_editor = role is :editor
  expect is_allowed("ann", role, db => db.comics.put(each(1, 2), comic("X"))) == is_editor
  expect is_allowed("ann", role, db => db.comics.remove(1)) == is_editor
  books = Edition { name: "Books", format: :books }
  expect is_allowed("ann", role, db => db.editions.put((1, 2), books)) == is_editor
  volume = Release { chapters: ch("1-80") }
  expect is_allowed("ann", role, db => db.releases.put((1, 2, 1), volume)) == is_editor
  expect is_allowed("ann", role, db => db.earlier_listings.put((1, 2, 1), EarlierListings {
    listings: [],
  })) == is_editor
}

test "only I can tick or untick my reading" {
  (who, tick) = (each("ann", "bo"), Tick { chapters: ch("5-8"), turn: 2 })
  expect is_allowed(who, :admin, db => db.ticks.put(("ann", 1, 2, each(1, 2)), tick))
    == (who == "ann")
  expect is_allowed(who, :admin, db => db.ticks.remove(("ann", 1, 2, 1))) == (who == "ann")
}

test "a tick holds only chapters that its release lists" {
  listed = Tick { chapters: ch(each("1-8", "2-3", "")), turn: 2 }
  expect is_allowed("ann", db => db.ticks.put(("ann", 1, 2, 1), listed))
  expect not is_allowed("ann", :admin, db => db.ticks.put(("ann", 1, 2, 3), listed))
  unlisted = Tick { chapters: ch(each("1-9", "S1")), turn: 2 }
  expect not is_allowed("ann", :admin, db => db.ticks.put(("ann", 1, 2, 1), unlisted))
}

test "nobody posts from my account, or changes my words" {
  (who, words) = (each("ann", "bo"), Words { title: none, body: "Changed" })
  expect is_allowed(who, :admin, db => db.posts.put("q", post_by("ann", "p"))) == (who == "ann")
  expect is_allowed(who, :admin, db => db.words.put("p", words)) == (who == "ann")
}

test "a post stays where it is, and keeps its chapters" {
  post = post_by("ann")
  expect not is_allowed("ann", :admin, db => db.posts.remove("p"))
  expect not is_allowed("ann", :admin, db => db.posts.put("p", Post { ..post, comic: 2 }))
  expect not is_allowed("ann", :admin, db => db.posts.put("p", Post { ..post, parent: "p" }))
  expect is_allowed("ann", db => db.posts.put("p", Post { ..post, gives_away: ch("1-9") }))
  narrowed = Post { ..post, gives_away: ch(each("1-3", "2-9")) }
  expect not is_allowed("ann", :admin, db => db.posts.put("p", narrowed))
}

test "a reply is in its parent's conversation" {
  reply = post_by("bo", "p")
  expect is_allowed("bo", db => db.posts.put("q", reply))
  stray = each(Post { ..reply, comic: 2 }, Post { ..reply, conversation: "q" }, post_by("bo", "x"))
  expect not is_allowed("bo", db => db.posts.put("q", stray))
}

test "a new post takes the next number, and an opening post names its own conversation" {
  opening = Post { ..post_by("bo"), conversation: "q", number: 1 }
  expect is_allowed("bo", db => db.posts.put("q", opening))
  expect not is_allowed("bo", db => db.posts.put("q", Post { ..opening, conversation: "p" }))
  expect not is_allowed("bo", db => db.posts.put("q", Post { ..opening, number: each(-1, 0, 2) }))
}

test "another member can't delete my post, or add to its chapters" {
  (who, widened) = (each("ann", "bo"), Post { ..post_by("ann"), gives_away: ch("1-9") })
  expect is_allowed(who, db => db.posts.put("p", widened)) == (who == "ann")
  expect is_allowed(who, db => db.words.remove("p")) == (who == "ann")
}

test "only I can mark a post as read by me" {
  who = each("ann", "bo")
  expect is_allowed(who, :admin, db => db.read_marks.put(("ann", "p"), ReadMarks {}))
    == (who == "ann")
}

test "an editor can delete my post or add to its chapters, but not take it over" {
  widened = Post { ..post_by("ann"), gives_away: ch("1-9") }
  expect is_allowed("ed", :editor, db => db.posts.put("p", widened))
  expect is_allowed("ed", :editor, db => db.words.remove("p"))
  expect not is_allowed("ed", :editor, db => db.posts.put("p", post_by("ed")))
}

test "nobody reports from my account, and only I or an editor can end my report" {
  report = Report { reason: :abuse }
  expect is_allowed("cy", db => db.reports.put(("p", "cy"), report))
  expect not is_allowed("ed", :editor, db => db.reports.put(("p", "cy"), report))
  (who, role) = each(("bo", Role.member), ("ed", Role.editor), ("ann", Role.member))
  expect is_allowed(who, role, db => db.reports.remove(("p", "bo"))) == (who != "ann")
}

test "only an editor dismisses a report, and it has to be an open one" {
  (role, reporter) = (each(Role.member, Role.editor), each("bo", "cy"))
  expect is_allowed("bo", role, db => dismiss(edit db, reporter))
    == (role is :editor and reporter == "bo")
  expect not is_allowed("ed", :editor, db => db.dismissed.put(("p", "bo"), Report {
    reason: :spoiler,
  }))
}

test "a dismissed report isn't made again, until the post has a new title or text" {
  var before = sample_state()
  dismiss(edit before, "bo")
  (who, report) = (each("bo", "cy"), Report { reason: :abuse })
  expect is_allowed_in(before, who, :admin, db => db.reports.put(("p", who), report))
    == (who == "cy")

  (title, body) = (each<Title>("Hello", "New"), each<Body>("Hello", "New"))
  is_lifted = is_allowed_in(before, "ann", :admin, db => {
    db.words.put("p", Words { title, body, is_edited: true })
    db.dismissed.remove(("p", "bo"))
  })

  expect is_lifted == (title == "New" or body == "New")
}

fn dismiss(edit db: State, reporter: Str) {
  db.reports.remove(("p", reporter))
  db.dismissed.put(("p", reporter), Report { reason: :spoiler })
}

// The rules for a change refuse these first, but a start has only `are_all_in_place`.
test "a saved reply is out of place unless it comes after its parent, in the same conversation" {
  var db = sample_state()
  reply = post_by("bo", "p")
  db.posts.insert("q", reply)
  expect db.are_all_in_place()
  stray = each(
    Post { ..reply, number: 0 },
    Post { ..reply, comic: 2 },
    Post { ..reply, conversation: "q" },
    post_by("bo", "q"),
    post_by("bo", "x"),
  )
  db.posts.put("q", stray)
  expect not db.are_all_in_place()
}

test "a saved post can't share its number with another in its comic" {
  var db = sample_state()
  (comic_id, number) = (each(1, 2), each(0, 1))
  opening = Post { ..post_by("bo"), comic: comic_id, conversation: "q", number }
  db.posts.insert("q", opening)
  expect db.are_all_in_place() == ((comic_id, number) != (1, 0))
}

test "deleted words aren't put back, and a deleted post isn't replied to" {
  var removed = sample_state()
  removed.words.remove("p")
  words = Words { title: "Hello", body: "Hello" }
  role = each(Role.member, Role.admin)
  expect not is_allowed_in(removed, "ann", role, db => db.words.put("p", words))
  expect not is_allowed_in(removed, "ann", role, db => db.posts.put("q", post_by("ann", "p")))
  expect is_allowed("ann", role, db => {
    db.posts.put("q", post_by("ann", "p"))
    db.words.put("q", words)
  })
}

// Di has finished `finished`. Under "p" is "twist", which gives away chapter 9, under that is
// "agreed", and under that is Di's "late". Those two give away nothing more than "p" does.
fn with_twist(finished: Str) -> State {
  var sample = sample_state()
  sample.ticks.insert(("di", 1, 3, 1), Tick { chapters: ch(finished), turn: 1 })
  sample.posts.insert("twist", Post { ..post_by("ann", "p"), gives_away: ch("9") })
  sample.posts.insert("agreed", Post { ..post_by("ann", "twist"), number: 2 })
  sample.posts.insert("late", Post { ..post_by("di", "agreed"), number: 3 })
  for id in ["twist", "agreed", "late"] {
    sample.words.insert(id, Words { title: none, body: "Hello" })
    sample.reports.insert((id, "bo"), Report { reason: :spoiler })
  }

  sample
}

test "I only write a post or a reply that I can see" {
  (finished, role) = (each("1-8", "1-9"), each(Role.member, Role.admin))
  post = each(
    Post { ..post_by("di", each("twist", "late")), number: 4 },
    Post { ..post_by("di", "p"), number: 4, gives_away: ch("9") },
    Post { ..post_by("di"), number: 4, conversation: "q", gives_away: ch("9") },
  )
  expect is_allowed_in(with_twist(finished), "di", role, db => db.posts.put("q", post))
    == (finished == "1-9")
}

test "I can delete my hidden post, but not edit it, report it or add unread chapters to it" {
  finished = each("1-8", "1-9")
  (before, is_shown) = (with_twist(finished), finished == "1-9")
  expect is_allowed_in(before, "di", :member, db => db.words.remove("late"))

  words = Words { title: none, body: "Changed" }
  expect is_allowed_in(before, "di", :member, db => db.words.put("late", words)) == is_shown
  report = Report { reason: :abuse }
  expect is_allowed_in(before, "di", :member, db => db.reports.put(("late", "di"), report))
    == is_shown
  expect is_allowed_in(before, "di", :member, db => widen(edit db, "late", "5")) == is_shown
  expect not is_allowed_in(before, "di", :member, db => widen(edit db, "late", "10"))
}

test "an editor only deals with a post that they can see, but may add a chapter they haven't read" {
  finished = each("1-8", "1-9")
  (before, is_shown) = (with_twist(finished), finished == "1-9")
  id = each("twist", "agreed")
  expect is_allowed_in(before, "di", :editor, db => db.words.remove(id)) == is_shown
  expect is_allowed_in(before, "di", :editor, db => db.reports.remove((id, "bo"))) == is_shown
  expect is_allowed_in(before, "di", :editor, db => widen(edit db, id, "10")) == is_shown
}

fn widen(edit db: State, id: Str, more: Str) {
  _ = db.posts.update(id, post => { post.gives_away = post.gives_away.plus(ch(more)) })
}
