// All of the chapter field's tests: what it offers, what it says of a post's readers, and what each
// form declares, given what was done in it.
import test_tabs { BrowserTab, css }
import server/scenarios
import ../../share/chapters { Span }
import ../../share/notation { ch }
import ../../src/account { joined, signed_in }
import ../../src/boards { add_comic, Board }
import ../../src/main { play }
import ../../src/posts { answer, begin_talk, outline, pick_chapters, post_path, up_to_date }
import ../../src/reading { catch_up }
import ../../src/talk { talk_list }

const field = css(".picker [role=combobox]")

// In these two, Bo comes from the Talk list, and fills in all but the chapters.
fn Board.start_reply(self) -> BrowserTab {
  tab = @bo.open_tab("/comics/{@comic}")
  tab.click("Harbor")
  tab.click(css("#post-{@id_of("Harbor")} button", text: "Reply"))
  tab.type("Your reply", "the king dies")
  tab
}

fn Board.start_conversation(self) -> BrowserTab {
  tab = @bo.open_tab("/comics/{@comic}")
  tab.click("Start a conversation")
  tab.type("Title", "The king")
  tab.type("Your post", "He dies")
  tab
}

fn chips_in(tab: BrowserTab) -> List<Text> {
  tab.texts(css(".chip")).map(it => it.replace(" ×", ""))
}

fn labels_in(tab: BrowserTab) -> List<Text> { tab.texts(css(".post .needs")) }

// ## What a form declares

test "a conversation can't be started until it says what it gives away" with scenarios, test_tabs {
  play(() => {
    (comic, ann) = (add_comic(signed_in("admin")), joined("ann"))
    catch_up(ann, comic.id, comic.books, 2)
    tab = ann.open_tab("/comics/{comic.id}")
    tab.click("Start a conversation")
    tab.type("Title", "The cat")
    tab.type("Your post", "What a cat.")
    tab.click("Post")
    expect tab.screen().contains("Say which chapters this gives away")
    pick_chapters(tab, "What it gives away", "the end")
    tab.click("Post")
    expect tab.screen().contains(notation.hint)

    tab.click(css(".chip-remove"))
    tab.type("What it gives away", "volume 2")
    tab.click(css("[role=option]"))
    tab.reload()
    tab.click("Post")
    expect tab.texts(css("h2.subject")) == ["The cat"]
    expect tab.texts(css(".post .needs")) == ["ch. 5–8 + side story 1"]
  })
}

// ## Steps

// Returns what the draft holds after each event. It starts with the chips 7 and 12.
fn drafts_after(events: [Event]) -> List<Text> {
  var state = ChapterField.empty(), drafted: List<Text> = ["7", "12"], drafts = List<Text>()
  for event in events {
    state = state.after(event, drafted)
    drafted = state.declared([])
    drafts.push(drafted.join(" "))
  }

  drafts
}

test "typed text adds to the chips, even if it repeats one on the way" {
  expect drafts_after([:search("7"), :input("7"), :search("71"), :input("1")])
    == ["12 7", "7 12", "7 12 71", "7 12 71"]
}

test "a correction replaces its chip, until it's entered or given up" {
  correcting: List<Event> = [:search("7"), :search(""), :input(""), :search("3"), :input("3")]
  expect drafts_after(correcting) == ["12 7", "7 12", "12", "7 12 3", "12 3"]
  expect drafts_after(correcting + [:search(""), :change(["3", "12"])]).last() == "3 12"
  expect drafts_after(correcting + [:search("")]).last() == "7 12"
}

test "a separator ends a correction that left its chip as it was" {
  expect drafts_after([:search("7"), :search(""), :input(","), :search("5"), :input("5")]).last()
    == "7 12 5"
}

// ## Offers

fn offers_in(tab: BrowserTab) -> List<Text> {
  tab.click(field)
  tab.texts(css("[role=option]"))
}

test "an empty field offers the later releases first, and none that a reply already needs"
    with scenarios, test_tabs {
  play(() => {
    var board = Board.with_translation()
    board.begin("Flood", "5-8")
    offers: List<Text> = [
      "Type chapters, or pick one of these",
      "All of it so far (ch. 1–8 + side story 1)",
      "Nothing (it's safe for everyone)",
      "Volume 2, Books (ch. 5–8 + side story 1)",
      "Volume 1, English (ch. 5–8)",
      "Volume 2, English (ch. 1–6)",
      "Volume 1, Books (ch. 1–4)",
    ]

    tab = board.ann.open_tab("/comics/{board.comic}")
    tab.click("Start a conversation")
    expect offers_in(tab) == offers

    in_a_reply = offers.filter(it => not it.starts_with("Nothing"))
    tab.visit(board.path_of("Harbor"))
    tab.click("Reply")
    expect offers_in(tab) == in_a_reply

    tab.visit(board.path_of("Flood"))
    tab.click("Reply")
    expect offers_in(tab) == in_a_reply.filter(it => not it.starts_with("Volume 1, English"))
  })
}

// The comic has an issue for each of `numbers`, with the chapter of that number.
fn picked_by_enter(numbers: [u8], typed: Str, picked: [Text]) -> Text? {
  releases =
    numbers.map(it => catalog.Release { number: it, name: "Issue {it}", chapters: ch("{it}") })
  edition = catalog.Edition { id: 1, details: catalog.EditionDetails { name: "Weekly" }, releases }
  offers = chapter_offers.offers_for([edition], ch("0-999"), none)
  chapter_offers.rows_for(offers, typed, picked).first()?.value
}

test "a release's name picks that release, or else nothing" (
  number: u8,
  others: List<u8>,
  is_listed: Bool,
) {
  numbers = others.filter(it => it != number) + List.filled(if is_listed { 1 } else { 0 }, number)
  expected: Text? = if is_listed { "{number}" } else { none }
  expect picked_by_enter(numbers, "issue {number}", []) == expected
}

test "chapters that are typed as the page shows them pick just those, and only once" (
  span: Span,
  numbers: List<u8>,
) {
  set = Chapters { spans: [span] }
  for typed in [notation.write(set), notation.describe(set)] {
    expect picked_by_enter(numbers, typed, []) == notation.write(set)
    expect picked_by_enter(numbers, typed, [notation.write(set)]) is none
  }
}

test "Enter picks the issue or the chapter that was typed, and not a longer number"
    with scenarios, test_tabs {
  play(() => {
    comic = add_comic(signed_in("admin"))
    tab = up_to_date("ann", comic).open_tab("/comics/{comic.id}/new")
    for typed in ["issue 1", "ch. 5", "side story 1"] {
      pick_chapters(tab, "What it gives away", typed)
    }

    expect tab.texts(css(".chip")) == ["ch. 1 ×", "ch. 5 ×", "side story 1 ×"]
  })
}

// ## Who will see it

test "the author is told when each edition's readers will see their post"
    with scenarios, test_tabs {
  play(() => {
    comic = add_comic(signed_in("admin"))
    tab = up_to_date("ann", comic).open_tab("/comics/{comic.id}/new")
    pick_chapters(tab, "What it gives away", "5")
    expect tab.texts(css(".audience dt")) == ["Weekly Comet", "Comet Books", "English"]
    expect tab.texts(css(".audience dd")) == ["After Issue 5", "After Volume 2", "After Volume 1"]
    tab.type("What it gives away", "9, S1,")
    expect tab.texts(css(".audience dd")) == ["After Issue 13", "Lacks ch. 9", "Lacks side story 1"]
  })
}

test "each edition opens at the release that completes the chapters, or says which it lacks"
    with scenarios, test_tabs {
  (typed, expected) = each<(Text, List<Text>)>(
    ("6", ["After Volume 2", "After Volume 1", "Lacks ch. 6"]),
    ("2, 7", ["After Volume 2", "After Volume 2", "Lacks ch. 2, 7"]),
    ("2, S1", ["After Volume 2", "Lacks side story 1", "Lacks ch. 2 + side story 1"]),
  )

  play(() => {
    board = Board.with_translation()
    _ = board.add_edition("Omnibus", [])
    tab = board.ann.open_tab("/comics/{board.comic}/new")
    pick_chapters(tab, field, typed)
    expect tab.texts(css(".audience dt")) == ["Books", "English", "Omnibus"]
    expect tab.texts(css(".audience dd")) == expected
  })
}

test "the readers of a reply are worked out with what it inherits" with scenarios, test_tabs {
  play(() => {
    comic = add_comic(signed_in("admin"))
    ann = up_to_date("ann", comic)
    tab = ann.open_tab(post_path(comic.id, begin_talk(ann, comic.id, "Cat", "S1")))
    tab.click("Reply")
    expect tab.is_visible("It's already hidden from anyone who hasn't finished side story 1.")
    pick_chapters(tab, "What else it gives away", "2")
    expect tab.texts(css(".audience dd"))
      == ["After Issue 13", "After Volume 2", "Lacks side story 1"]
  })
}

// ## Drafts

type Absence = reload | close_and_reopen | back_and_forward

// Returns the tab that Bo is in afterward.
fn Board.come_back(self, tab: BrowserTab, after: Absence) -> BrowserTab {
  match after {
    :reload => tab.reload()
    :close_and_reopen => {
      address = tab.address()
      tab.close()
      return @bo.open_tab(address)
    }
    :back_and_forward => {
      tab.back()
      tab.forward()
    }
  }

  tab
}

test "an unsent reply comes back after a reload, with its chapters" with scenarios, test_tabs {
  play(() => {
    comic = add_comic(signed_in("admin"))
    (ann, bo) = (up_to_date("ann", comic), joined("bo"))
    id = begin_talk(ann, comic.id, "Hello", "")
    tab = ann.open_tab(post_path(comic.id, id))
    tab.click("Reply")
    tab.type("Your reply", "The king dies")
    pick_chapters(tab, "What else it gives away", "12")
    tab.reload()
    tab.click("Send reply")
    expect outline(ann, comic.id, id) == ["Hello", ">The king dies"]
    expect outline(bo, comic.id, id) == ["Hello"]
  })
}

test "a reply's draft comes back with a chapter that was typed but not entered"
    with scenarios, test_tabs {
  play(() => {
    board = Board.with_harbor()
    first = board.start_reply()
    first.type(field, "12")
    tab = board.come_back(first, each(Absence.all))
    tab.click("Send reply")
    expect labels_in(tab) == ["ch. 2", "ch. 2, 12"]
    expect outline(board.cy, board.comic, board.id_of("Harbor")) == ["Harbor", ">lovely art"]
  })
}

test "text that isn't a chapter comes back too, and stops the reply until it's mended"
    with scenarios, test_tabs {
  play(() => {
    board = Board.with_harbor()
    tab = board.start_reply()
    tab.type(field, "12x")
    tab.reload()
    expect chips_in(tab) == ["12x (not a chapter)"]
    tab.click("Send reply")
    expect outline(board.bo, board.comic, board.id_of("Harbor")) == ["Harbor", ">lovely art"]

    tab.press_in(field, "backspace")
    tab.type(field, "12")
    tab.click("Send reply")
    expect labels_in(tab) == ["ch. 2", "ch. 2, 12"]
  })
}

test "a new conversation's draft comes back with all of its chapters" with scenarios, test_tabs {
  play(() => {
    board = Board.with_harbor()
    tab = board.start_conversation()
    tab.type(field, "3, 12")
    tab.reload()
    tab.click("Post")
    expect labels_in(tab) == ["ch. 3, 12"]
    expect talk_list(board.cy, board.comic).map(it => it.title) == ["Harbor"]
  })
}

// `chip` is what Enter may add once `text` has been typed.
table Scrap | text: Str  | chip: Str {
  one       | "1"        | "ch. 1"
  three     | "3"        | "ch. 3"
  side      | "S1"       | "side story 1"
  as_shown  | "ch. 5"    | "ch. 5"
  volume    | "volume 2" | "ch. 5–8 + side story 1"
  nothing   | "nothing"  | "No spoilers"
  mistake   | "12x"      | "12x (not a chapter)"
  list      | "3, 5"     | "ch. 5"
  with_more | "7, 12"    | "ch. 12"
  ended     | "3,"       | ""
  space     | " "        | ""
  empty     | ""         | ""
}

type Key = enter | backspace | escape | down | up | tab
type Step = type_in(Scrap) | paste(Scrap) | press(Key) | click_field | correct_chip | remove_chip
type Steps = List<Step> where it.size <= 8

fn take_step(tab: BrowserTab, step: Step) {
  match step {
    :type_in(scrap) => tab.type(field, scrap.text)
    :paste(scrap) => tab.paste(field, scrap.text)
    :press(key) => tab.press_in(field, key.name)
    :click_field => tab.click(field)
    :correct_chip => click_if_there(tab, css(".chip:first-child > :first-child"))
    :remove_chip => click_if_there(tab, css(".chip:first-child .chip-remove"))
  }
}

fn click_if_there(tab: BrowserTab, target: Str) {
  if tab.count(target) > 0 { tab.click(target) }
}

// Bo takes the steps twice: once before he leaves the field, and once before he leaves the page.
fn expect_draft_to_keep(steps: [Step], absence: Absence, is_reply: Bool = false) {
  board = Board.with_harbor()
  var outcomes = List<List<Text>>()
  for does_leave in [false, true] {
    var tab = if is_reply { board.start_reply() } else { board.start_conversation() }
    tab.click(field)
    for step in steps { take_step(tab, step) }
    if does_leave { tab = board.come_back(tab, absence) }
    tab.click(css("textarea"))
    outcomes.push(chips_in(tab).sorted())
    tab.click("Cancel")
    tab.close()
  }

  expect outcomes[1] == outcomes[0]
}

test "whatever was done in the chapter field, a draft comes back with what it would have declared" (
  steps: Steps,
  last: Scrap,
  absence: Absence,
  is_reply: Bool,
) with scenarios, test_tabs {
  set_time_limit(120s)
  play(() => expect_draft_to_keep(steps + [:type_in(last)], absence, is_reply))
}

test "a draft has a chip's correction in its place, and keeps a chip that's only typed again"
    with scenarios, test_tabs {
  steps = each<List<Step>>(
    [:paste(:with_more), :press(:backspace), :type_in(:empty), :type_in(:three)],
    [:paste(:with_more), :correct_chip, :type_in(:empty)],
    [:paste(:with_more), :correct_chip, :type_in(:one), :press(:escape), :press(:escape)],
    [:type_in(:ended), :correct_chip, :type_in(:list)],
    [:type_in(:one), :press(:enter), :type_in(:one)],
    [:type_in(:one), :press(:enter), :type_in(:mistake)],
    [:type_in(:volume), :press(:enter), :press(:backspace)],
    [:type_in(:volume), :press(:enter), :press(:backspace), :type_in(:three)],
    [:type_in(:nothing), :press(:enter), :type_in(:as_shown)],
  )

  play(() => expect_draft_to_keep(steps, :reload))
}

// ## Enter

fn Board.start_adding_chapters(self) -> BrowserTab {
  tab = @ed.open_tab(@path_of("Harbor"))
  tab.click(css("#post-{@id_of("Harbor")} button", text: "Moderate"))
  tab.click("Add chapters to it")
  tab
}

// Returns the offer that's highlighted, if the list is open.
fn active_offer(tab: BrowserTab) -> Text? {
  tab.texts(css("[id='{try tab.attribute(field, "aria-activedescendant")}']")).first()
}

test "Enter after a pasted list adds nothing more, and doesn't save" with scenarios, test_tabs {
  play(() => {
    board = Board.with_harbor()
    tab = board.start_adding_chapters()
    tab.click(field)
    tab.paste(field, "3, 5")
    for _ in 0..2 { tab.press("enter") }
    expect tab.is_visible("Add chapters") and chips_in(tab) == ["ch. 3", "ch. 5"]

    tab.click("Add chapters")
    expect labels_in(tab) == ["ch. 2–3, 5"]
    expect talk_list(board.cy, board.comic).map(it => it.title) == ["Harbor"]
  })
}

test "Enter after a comma adds nothing more, and the arrows still lead to “All of it so far”"
    with scenarios, test_tabs {
  play(() => {
    tab = Board.with_harbor().start_conversation()
    pick_chapters(tab, field, "3,")
    expect chips_in(tab) == ["ch. 3"]

    for _ in 0..2 { tab.press("down") }
    expect active_offer(tab) == "All of it so far (ch. 1–12 + side story 1)"
    tab.press("enter")
    expect chips_in(tab) == ["ch. 3", "ch. 1–12 + side story 1"]
  })
}

test "a side story that has no number yet isn't taken for “All of it so far”"
    with scenarios, test_tabs {
  play(() => {
    tab = Board.with_harbor().start_conversation()
    for typed in ["S", "all"] { pick_chapters(tab, field, typed) }
    expect chips_in(tab) == ["S (not a chapter)", "ch. 1–12 + side story 1"]
  })
}

test "a stray Enter never says “No spoilers”, and picking a chapter takes that back"
    with scenarios, test_tabs {
  play(() => {
    comic = add_comic(signed_in("admin"))
    tab = up_to_date("ann", comic).open_tab("/comics/{comic.id}/new")
    tab.type("What it gives away", "x")
    pick_chapters(tab, "What it gives away", "")
    expect not tab.screen().contains("Everyone will see it")
    expect tab.count(css(".chip")) == 0
    pick_chapters(tab, "What it gives away", "nothing")
    expect tab.screen().contains("Everyone will see it")
    pick_chapters(tab, "What it gives away", "7")
    expect tab.count(css(".chip")) == 1 and tab.has_text(css(".chip"), "ch. 7")
  })
}

type Form = conversation | reply | revision | adding

fn Board.start(self, form: Form) -> BrowserTab {
  match form {
    :conversation => @start_conversation()
    :reply => @start_reply()
    :adding => @start_adding_chapters()
    :revision => {
      _ = answer(@bo, @comic, @id_of("Harbor"), "the king dies", "")
      tab = @bo.open_tab(@path_of("Harbor"))
      tab.click("Edit")
      tab
    }
  }
}

// Presses Enter, and returns the chips that it added.
fn added_by_enter(tab: BrowserTab) -> List<Text> {
  had = chips_in(tab)
  tab.press_in(field, "enter")
  expect tab.count(field) == 1 and tab.count(css(".field-error, .form-error")) == 0
  chips_in(tab).filter(it => not had.has(it))
}

test "Enter only adds what was typed or moved to, and never sends the form" (
  form: Form,
  steps: Steps,
  last: Scrap?,
) with scenarios, test_tabs {
  set_time_limit(120s)
  play(() => {
    tab = Board.with_harbor().start(form)
    tab.click(field)
    var has_moved = false
    for step in steps {
      // This would close the editor's dialog.
      if form is :adding and step == :press(:escape) { continue }
      take_step(tab, step)
      has_moved = has_moved or step is :press(:down | :up)
    }

    if last is some(scrap) {
      tab.type(field, scrap.text)
      if not scrap.chip.is_empty() {
        // An offer whose chip is already there isn't made, which leaves just the text.
        as_text = "{scrap.text} (not a chapter)"
        expect added_by_enter(tab).all(it => it == scrap.chip or it == as_text)
      }
    }

    if not tab.value(field).is_blank() { _ = added_by_enter(tab) }
    offer = if has_moved { active_offer(tab) else "" } else { "" }
    for added in added_by_enter(tab) {
      expect offer.ends_with("({added})")
        or (offer.starts_with("Nothing") and added == "No spoilers")
    }

    expect added_by_enter(tab).is_empty()
  })
}
