import test_tabs { css }
import server/scenarios { anonymous, becomes_true }
import ./account { joined, signed_in }
import ./boards { Board }
import ./library
import ./main { play }

test "an editor adds comics, and members see them by title" with scenarios, test_tabs {
  play(() => {
    reader = joined("ann").open_tab("/")
    expect reader.is_visible("No comics yet") and not reader.is_visible("Add a comic")

    editor = signed_in("admin").open_tab("/")
    for title in ["Tidewalker", "a Quiet Kitchen"] {
      editor.click("Add a comic")
      editor.type("Title", title)
      editor.click("Add comic")
      expect editor.is_visible("No editions yet")
      editor.click("Comics")
    }

    expect becomes_true(5s, () => reader.texts(css("h2")) == ["a Quiet Kitchen", "Tidewalker"])
  })
}

test "an editor changes a comic's title and blurb, and its readers see both"
    with scenarios, test_tabs {
  play(() => {
    board = Board.with_translation()
    editors = board.ed.open_tab("/comics/{board.comic}/catalog")
    editors.click("Edit comic")
    editors.type("Title", "Tidewalker II")
    editors.type("Blurb", "A sea story.")
    editors.click("Save")

    bos = board.bo.open_tab("/")
    expect bos.texts(css(".library h2, .library p")) == ["Tidewalker II", "A sea story."]
    bos.visit(board.path_of("Harbor"))
    expect bos.title() == "Harbor · Tidewalker II"
  })
}

test "two comics can't share a title, however it's spelled" with scenarios {
  play(() => {
    editor = signed_in("admin")
    (first, second) = (Comic { title: "Tidewalker" }, Comic { title: "Kitchen" })
    (_, id) = (editor.send(Server.comics.add(first)), editor.send(Server.comics.add(second)))
    expect editor.send(Server.comics.add(Comic { title: " TIDEWALKER" })) fails e
      and e.message == "There's already a comic with that title."
    expect editor.send(Server.comics.update(id, Edit.of(second, first))) fails e
      and e.kind is :invalid
    expect editor.send(Server.comics.update(id, Edit.of(second, second))) == second
  })
}

test "a member can't add a comic, and a visitor can't list them" with scenarios {
  play(() => {
    expect joined("ann").send(Server.comics.add(Comic { title: "Mine" })) fails e
      and e.message == "Only editors can do that."
    expect anonymous().send(Server.library.list()) fails e and e.kind is :signed_out
  })
}
