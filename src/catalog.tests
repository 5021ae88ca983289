import test_tabs { css }
import server/saved_state { fake_tx }
import server/scenarios { TestClient }
import ../share/chapters { Chapter, Span, Strand }
import ../share/notation { ch }
import ./account { joined, signed_in }
import ./boards { add_comic, Board, named, Sample }
import ./main { play }
import ./posts { begin_talk }
import ./reading { catch_up }
import ./roles { Role }
import ./talk { talk_list }

pub fn releases_in(member: TestClient, comic: Int, edition: Int) -> List<Release> {
  editions = member.send(Server.catalog.of_comic(comic)).editions
  copy (editions.first_where(it => it.id == edition) else panic("it's listed")).releases
}

// Has the admin change what a volume of the collected books contains.
pub fn correct_volume(comic: Sample, number: Int, was: Str, now: Str) {
  change = Edit<Text>.of(was, now)
  _ = signed_in("admin").send(Server.catalog.correct_release(comic.id, comic.books, number, change))
}

fn contents(member: TestClient, comic: Sample, edition: Int) -> List<Text> {
  releases_in(member, comic.id, edition).map(it => "{it.name}: {notation.write(it.chapters)}")
}

test "chapters are dealt out over a run of releases" with scenarios {
  play(() => {
    (editor, ann) = (signed_in("admin"), joined("ann"))
    comic = add_comic(editor)
    editor.send(Server.catalog.add_releases(comic.id, comic.english, 10, "11-13, 20-21", 2))
    expect contents(ann, comic, comic.english) == [
      "Volume 1: 1–5", "Volume 2: 6–10", "Volume 10: 11–12", "Volume 11: 13, 20", "Volume 12: 21",
    ]
    expect ann.send(Server.catalog.of_comic(comic.id)).chapters == ch("1-13, 20-21, S1")
  })
}

test "a side story in the middle of a run keeps its place, so later chapters stay hidden"
    with scenarios {
  play(() => {
    (editor, ann, cy) = (signed_in("admin"), joined("ann"), joined("cy"))
    comic = add_comic(editor)
    weekly = editor.send(Server.catalog.add_edition(comic.id, named("Weekly", :magazine)))
    editor.send(Server.catalog.add_releases(comic.id, weekly, 1, "1-3, S1, 4-6", 1))
    expect contents(ann, comic, weekly) == [
      "Issue 1: 1", "Issue 2: 2", "Issue 3: 3", "Issue 4: S1", "Issue 5: 4", "Issue 6: 5",
      "Issue 7: 6",
    ]

    catch_up(ann, comic.id, weekly, 7)
    _ = (begin_talk(ann, comic.id, "King dies", "4"), begin_talk(ann, comic.id, "The cat", "S1"))
    catch_up(cy, comic.id, weekly, 4)
    expect talk_list(cy, comic.id).map(it => it.title) == ["The cat"]
  })
}

test "order and repeats only matter with “Chapters in each”" with scenarios, test_tabs {
  play(() => {
    editor = signed_in("admin")
    comic = add_comic(editor)
    tab = editor.open_tab("/comics/{comic.id}/catalog")
    for (name, typed, in_each, listed, errors) in [
      ("A", "1-3, S1, 4-7", "4", "Issue 1: 1–3, S1; Issue 2: 4–7", ""),
      ("B", "1, 3, 2", "2", "Issue 1: 1, 3; Issue 2: 2", ""),
      ("C", "1-2, 2-3", "", "Issue 1: 1–3", ""),
      ("D", "1-2, 2-3", "2", "", "This run has ch. 2 twice."),
    ] {
      tab.click("Add an edition")
      tab.type("Name", name)
      tab.click("Add edition")
      tab.type("Chapters", typed)
      tab.type("Chapters in each", in_each)
      tab.click("Add")
      editions = editor.send(Server.catalog.of_comic(comic.id)).editions
      expect contents(editor, comic, editions[editions.size - 1].id).join("; ") == listed
      expect tab.texts(css(".field-error")).join("") == errors
    }

    expect tab.attribute("Chapters", "aria-invalid") == "true"
  })
}

// Few numbers, so that a run's parts often touch or overlap.
type Start = Int where 0 <= it <= 12
type Length = Int where 1 <= it <= 4

test "reading a run's releases in turn gives just what was typed, unless that repeats a chapter" (
  parts: List<(Strand, Start, Length)>,
  in_each: Length,
  may_repeat: Bool,
) {
  var spans = List<Span>(), typed = List<Chapter>()
  for (strand, first, length) in parts {
    part = List.filled_by(length, at => Chapter { strand, number: first + at })
    if not may_repeat and part.any(it => typed.has(it)) { continue }
    spans.push(Span { strand, first, last: first + length - 1 })
    typed.extend(part)
  }

  if typed.is_empty() { return }
  var db = state.empty_state(), tx = fake_tx("ed", Moment.epoch(), Role.editor.rank())
  db.editions.put((1, 2), state.Edition { name: "Weekly", format: :magazine })
  text = notation.write(Chapters { spans })
  repeated = typed.filter(chapter => typed.count(it => it == chapter) > 1)
  if repeated.is_empty() {
    add_releases(edit db, edit tx, 1, 2, 1, text, in_each)
    saved = db.releases.all().values()
    expect saved.size == typed.size.ceil_div(in_each) and db.listed(1).count() == typed.size
    for at, chapter in typed {
      expect saved.count(it => it.chapters.has(chapter)) == 1
      expect saved[at / in_each].chapters.has(chapter)
    }
  } else {
    names = repeated.map(it => notation.describe(Chapters { spans: [it.span()] }))
    expect add_releases(edit db, edit tx, 1, 2, 1, text, in_each) fails calls.CallError(e)
      and e.field == "contents"
      and names.any(name => e.message == "This run has {name} twice.")
    expect db.releases.size() == 0
  }
}

test "a run that meets a listed number, or the last one, adds nothing" with scenarios {
  play(() => {
    editor = signed_in("admin")
    comic = add_comic(editor)
    expect editor.send(Server.catalog.add_releases(comic.id, comic.books, 0, "1-8", 4)) fails e
      and e.message == "Volume 1 is already listed."
    expect editor.send(
      Server.catalog.add_releases(comic.id, comic.books, 999_999, "1-8", 4)
    ) fails e and e.message == "The numbers would go past 999,999."
    expect contents(editor, comic, comic.books) == ["Volume 1: 1–4", "Volume 2: 5–8, S1"]
  })
}

test "an editor whose screen is out of date can't undo another's correction" with scenarios {
  play(() => {
    editor = signed_in("admin")
    comic = add_comic(editor)
    seen = releases_in(editor, comic.id, comic.books)
    correct_volume(comic, 1, "1–4", "1-4, S2")
    expect correct_volume(comic, 1, "1–4", "1-3") fails _
    expect editor.send(Server.catalog.remove_releases(comic.id, comic.books, Seen.of(seen))) fails e
      and e.message.contains("changed since you saw it")
    expect contents(editor, comic, comic.books) == ["Volume 1: 1–4, S2", "Volume 2: 5–8, S1"]
  })
}

test "an edition can only be removed once it's empty" with scenarios {
  play(() => {
    editor = signed_in("admin")
    comic = add_comic(editor)
    expect editor.send(Server.catalog.remove_edition(comic.id, comic.books)) fails e
      and e.message.contains("still has issues or volumes")
    seen = Seen.of(releases_in(editor, comic.id, comic.books))
    editor.send(Server.catalog.remove_releases(comic.id, comic.books, seen))
    editor.send(Server.catalog.remove_edition(comic.id, comic.books))
    left = editor.send(Server.catalog.of_comic(comic.id)).editions
    expect left.map(it => it.id) == [comic.magazine, comic.english]
    expect editor.send(Server.catalog.add_releases(comic.id, comic.books, 1, "1", none)) fails e
      and e.message == "An editor has removed that edition."
  })
}

test "a release needs chapters that can be read" with scenarios {
  play(() => {
    editor = signed_in("admin")
    comic = add_comic(editor)
    for text in ["", " , ", "12.5", "9-5"] {
      expect editor.send(Server.catalog.add_releases(comic.id, comic.books, 3, text, none)) fails e
        and e.message == notation.hint
      expect correct_volume(comic, 1, "1–4", text) fails e and e.message == notation.hint
    }
  })
}

// ## Through the page

test "an editor adds an edition and its volumes, corrects one and removes another"
    with scenarios, test_tabs {
  play(() => {
    editor = signed_in("admin")
    tab = editor.open_tab("/comics/{add_comic(editor).id}/catalog")
    tab.click("Add an edition")
    tab.type("Name", "Omnibus")
    tab.type("Format", "books")
    tab.click("Add edition")
    tab.type("Chapters", "one to nine")
    tab.click("Add")
    expect tab.texts(css(".field-error")) == [notation.hint]
    tab.type("Chapters", "1-9")
    tab.type("Chapters in each", "4")
    tab.click("Add")
    expect tab.value("Volume number") == "4"

    tab.click("Correct Volume 2")
    tab.type("It contains", "5-8, s1")
    tab.click("Save")
    tab.click(test_tabs.in_row("Volume 1", css("input[type=checkbox]")))
    tab.click("Remove selected")
    tab.click("Remove")
    cells = tab.texts(css("tbody td")).filter(it => not it.is_blank())
    expect cells == ["Volume 3", "9", "1", "Correct", "Volume 2", "5–8, S1", "5", "Correct"]
  })
}

test "an edition can't take another's name, and keeps its ticks under a new name and format"
    with scenarios, test_tabs {
  play(() => {
    board = Board.with_translation()
    editors = board.ed.open_tab("/comics/{board.comic}/catalog")
    editors.click("Edit edition")
    editors.type("Name", "english")
    editors.click("Save")
    expect editors.texts(css(".field-error"))
      == ["This comic already has an edition with that name."]
    expect editors.attribute("Name", "aria-invalid") == "true"

    editors.type("Name", "Weekly")
    editors.type("Format", "magazine")
    editors.click("Save")
    bos = board.bo.open_tab("/comics/{board.comic}/shelf")
    expect bos.texts(css(".shelf strong")) == ["Issue 1", "Issue 2"]
    expect bos.is_checked("Issue 1") and not bos.is_checked("Issue 2")
    expect bos.texts(css(".caption p")) == ["Issue 1 of Weekly unlocked 1 conversation."]
    bos.click("By volume")
    expect bos.texts(css(".row-link")) == ["Issue 1"]
  })
}

test "a member gets no catalog forms, and the server refuses their changes"
    with scenarios, test_tabs {
  play(() => {
    (comic, ann) = (add_comic(signed_in("admin")), joined("ann"))
    tab = ann.open_tab("/comics/{comic.id}/catalog")
    expect tab.is_visible("Only editors can change the catalog.") and tab.count(css("form")) == 0
    expect ann.send(Server.catalog.add_releases(comic.id, comic.books, 3, "9", none)) fails e
      and e.message == "Only editors can do that."
  })
}
