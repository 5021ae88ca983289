// Scenes get their users from `joined`, `signed_in` and `join_by_form`, and from people.tests.
import tasks
import test_tabs { BrowserTab, css, open_tab }
import server/scenarios {
  Checkpoint, Reply, TestClient, anonymous, as_user, becomes_true, checkpoint, last_as_reply,
}
import ./main { play }
import ./people { invited }

// `Server.FILE.NAME(…)` makes the call that the page would. A client's `send` sends it and returns
// the result, or fails as it would on the page. `post_call` returns the whole reply.
pub fn joined(name: Str) -> TestClient {
  since = checkpoint()
  _ = post_join(name, none)
  as_user(name).with_login(post_join(name, mailed_code(name, since)))
}

fn post_join(name: Str, code: Text?) -> Reply {
  anonymous().post_call(Server.account.join(name, "{name}@example.com", "a-password", code))
}

// Joins from an address that needn't go with the name, and fails as the form would.
pub fn join_as(name: UserName, mailbox: Str) {
  since = checkpoint()
  email: Text = "{mailbox}@example.com"
  anonymous().send(Server.account.join(name, email, "a-password", none))
  anonymous().send(Server.account.join(name, email, "a-password", mailed_code(mailbox, since)))
}

// Returns the code in the newest mail to them, which starts with that or with a link that ends in
// it.
pub fn mailed_code(name: Str, since: Checkpoint) -> Text {
  to_them: Text = "MAIL {name.lower_ascii()}@example.com"
  expect becomes_true(20s, () => not since.outgoing_calls(to_them).is_empty())
  line = copy last_as_reply(since.outgoing_calls(to_them)).body.lines()[0]
  Text(line.cut('#').1 else line)
}

// The settings in `play` add an admin, who is `signed_in("admin")`.
pub fn signed_in(name: Str) -> TestClient {
  signing_in = Server.account.sign_in("{name}@example.com", "a-password")
  as_user(name).with_login(anonymous().post_call(signing_in))
}

pub fn join_by_form(tab: BrowserTab, name: Str, shown_as: Str? = none) {
  tab.click("Create an account")
  tab.type("Email", "{name}@example.com")
  tab.type("Name", shown_as else name)
  tab.type("Password", "a-password")
  since = checkpoint()
  tab.click("Join")
  tab.type("Code", mailed_code(name, since))
  tab.click("Join")
}

pub fn sign_in_by_form(tab: BrowserTab, name: Str, password: Str) {
  tab.type("Email", "{name}@example.com")
  tab.type("Password", password)
  tab.click("Sign in")
}

test "signing in takes the right password, which its owner can change" with scenarios, test_tabs {
  play(() => {
    (_, tab) = (joined("ann"), open_tab("/"))
    sign_in_by_form(tab, "ann", "a-wrong-one")
    expect tab.is_visible("Those details don't match an account.")
    sign_in_by_form(tab, "ann", "a-password")
    tab.visit("/account")
    tab.type("Current password", "a-password")
    tab.type("New password", "another-password")
    tab.click("Change password")
    expect tab.is_visible("Your password has been changed.")
  })
}

test "nobody joins without the code that was mailed to their address" with scenarios {
  play(() => {
    since = checkpoint()
    _ = post_join("ann", none)
    expect post_join("bo", mailed_code("ann", since)).contains("That code is wrong")
    expect anonymous().send(Server.account.sign_in("bo@example.com", "a-password")) fails _
  })
}

pub fn is_taken_name(refusal: calls.CallError) -> Bool {
  refusal.field == "name" and refusal.message == "That name is taken. Choose another."
}

test "nobody joins under another's name, or as Admin" with scenarios {
  play(() => {
    join_as("Ann", "ann")
    expect join_as(each<UserName>("Ann", " ann ", "ADMIN"), "bo") fails e and is_taken_name(e)
    expect anonymous().send(Server.account.sign_in("bo@example.com", "a-password")) fails _
    join_as("Anna", "bo")
    expect signed_in("bo").send(Server.account.my_name()) == "Anna"
  })
}

test "invisible characters and extra spaces don't make a name new, though they're kept"
    with scenarios {
  play(() => {
    _ = joined("Ann")
    join_as("Ann Lee", "lee")
    taken = each<UserName>("Admin\u{200b}", "An\u{200b}n", "A\u{ad}nn", "Ann  Lee", "Ann\u{a0}Lee")

    expect join_as(taken, "bo") fails e and is_taken_name(e)
    expect signed_in("admin").send(Server.people.invite(taken, "bo@example.com", :member)) fails e
      and is_taken_name(e)

    join_as("AnnLee", "bo")
    join_as("Jo\u{200c}Kim", "jo")
    expect signed_in("jo").send(Server.account.my_name()) == "Jo\u{200c}Kim"
    expect join_as("JoKim", "kim") fails e and is_taken_name(e)
  })
}

test "a name that can't be seen, or that turns its letters round, is refused at that field"
    with scenarios, test_tabs {
  play(() => {
    (name, refusal) = each(
      ("\u{3164}", "Enter a name that can be seen."),
      ("\u{202e}nnA", "A name can't have characters that set the direction of text."),
    )

    tab = open_tab("/")
    join_by_form(tab, "bo", shown_as: name)
    expect tab.texts(css(".field-error")) == [refusal]
    expect tab.attribute("Name", "aria-invalid") == "true"
  })
}

test "someone whose name is taken is told at that field, and goes on with the same code"
    with scenarios, test_tabs {
  play(() => {
    (_, tab) = (joined("ann"), open_tab("/"))
    join_by_form(tab, "bo", shown_as: " Ann")
    expect tab.texts(css(".field-error")) == ["That name is taken. Choose another."]
    expect tab.attribute("Name", "aria-invalid") == "true"
    tab.type("Name", "Anna")
    tab.click("Join")
    expect tab.is_visible("Anna") and tab.is_visible("Sign out")
  })
}

test "of those who join or are invited under one name at once, only one gets it" with scenarios {
  play(() => {
    (admin, since, mailboxes) = (signed_in("admin"), checkpoint(), ["bo", "cy"])
    for mailbox in mailboxes { _ = post_join(mailbox, none) }
    codes = mailboxes.map(it => mailed_code(it, since))
    simulate(only: [], () => {
      (joins, invitation) = tasks.all(
        () => tasks.map_index(2, at => {
          joining =
            Server.account.join("di", "{mailboxes[at]}@example.com", "a-password", codes[at])
          anonymous().post_call(joining)
        }),
        () => admin.post_call(Server.people.invite("Di", "di@example.com", :member)),
      )

      expect (joins + [invitation]).count(it => it.contains("That name is taken.")) == 2
      expect admin.send(Server.people.list()).size == 2
    })
  })
}

test "an account keeps a name that it shares, and Admin is refused even if nobody has it" {
  var db = state.empty_state()
  for id in ["first", "second"] { db.names.put(id, "Zoë") }
  give_name(edit db, "second", "zoë")
  expect name_of(db, "first") == "Zoë" and name_of(db, "second") == "zoë"
  expect give_name(edit db, "third", each<UserName>("ZOE\u{308}", "admin")) fails e
    and error.field_of(e) == "name"
}

// Returns every character that has one of Unicode's properties.
fn having(property: Str) -> List<Char> {
  var found = List<Char>()
  for ends in (unicode.property_ranges(property) else panic("Unicode has it")).chunks(2) {
    for code in ends[0]..=ends[1] { found.push(Char.of(code) else panic("it's a character")) }
  }

  found
}

// Returns whether a newcomer is refused the name, at its field.
fn is_refused(held: UserName, wanted: Str) -> Bool {
  var db = state.empty_state()
  db.names.put("holder", held)
  name = UserName.of(wanted) else return true
  give_name(edit db, "newcomer", name) catch e { return error.field_of(e) == "name" }
  false
}

const ignorables = having("Default_Ignorable_Code_Point")
const spaces = having("White_Space")

// A run of white space, with invisible characters inside it or not.
type Gap = List<(u8, u16?)> where 1 <= it.size <= 3

test "no mix of invisible characters and white space makes a held name free, or a name of nothing" (
  unseen: [u16?; 6],
  gap: Gap,
) {
  marks = unseen.map(pick => pick.map(it => "{ignorables[it % ignorables.size]}") else "")
  between = gap
    .map(((space, pick)) => {
      "{spaces[space % spaces.size]}{pick.map(it => "{ignorables[it % ignorables.size]}") else ""}"
    })
    .join("")

  disguised = "{marks[0]}Z{marks[1]}oe{marks[2]}\u{308}{marks[3]}{between}Lee{marks[4]}"
  expect is_refused("Zoë Lee", disguised) and is_refused(disguised, "Zoë Lee")
  expect is_refused("Zoë Lee", "{marks[0]}Ad{marks[5]}min{between}")
  expect is_refused("Zoë Lee", "\u{200b}{marks.join(between)}")
}

test "a free name may have any invisible character or white space, but no direction control" {
  controls = having("Bidi_Control")
  for c in ignorables + spaces { expect is_refused("Ann", "Jo{c}Kim") == controls.has(c) }
}

test "an account from before keeps its disguised name, but can't trade it for the real one" {
  var db = state.empty_state()
  (kept, real) = each<(UserName, UserName)>(
    ("An\u{200b}n", "Ann"),
    ("Admin\u{200b}", "Admin"),
    ("\u{202e}Ann", "Ann"),
  )

  db.names.put("ann", "Ann")
  db.names.put("old", kept)
  give_name(edit db, "old", kept)
  expect give_name(edit db, "old", real) fails e and error.field_of(e) == "name"
  expect name_of(db, "old") == kept
}

test "an account may respell a name that only it has" {
  var db = state.empty_state()
  db.names.put("lee", "Ann  Lee")
  give_name(edit db, "lee", "Ann Lee")
  expect name_of(db, "lee") == "Ann Lee"
}

// Comparing splits each of these characters into three.
test "the longest name can be taken once" with scenarios {
  play(() => {
    name = UserName.of("\u{1d160}".repeat(100)) else panic("that's short enough")
    join_as(name, "ann")
    expect join_as(name, "bo") fails e and is_taken_name(e)
  })
}
