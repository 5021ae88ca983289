import calls { Edit }
import test_tabs { becomes_true, BrowserTab, css, wait }
import server/scenarios { kill, start }
import ./account { joined, signed_in }
import ./boards { Board }
import ./comics { Comic }
import ./main { play, play_with }
import ./posts { answer, begin_talk, Opening, post_path, Revision }
import ./reading { finish, untick }
import ./reports
import ./talk { talk_list }

// This adds two posts to `Board.with_harbor`. Nobody has opened anyone else's conversation.
//
//     Harbor (2), by Ann
//       lovely art
//       it burns
//     Flood (6), by Bo
fn board_with_flood() -> Board {
  var board = Board.with_harbor()
  board.reply("Harbor", "it burns", "")
  storm = Opening { title: "Flood", body: "What a storm", gives_away: ["6"] }
  board.posts["Flood"] = board.bo.send(Server.posts.begin(board.comic, storm))
  board
}

// In a scene, the first browser is at this site, and each later one has a name of its own for it.
const site = "https://page.test"

fn play_under_every_name(scene: fn()) {
  names = "HOSTS=page.test,browser-2.page.test,browser-3.page.test"
  play_with([names, "STET_BEHIND_PROXY=none"], scene)
}

fn Board.address(self, id: Str) -> Text { "{site}{post_path(@comic, id)}" }

// Ann copies the link, since the others have yet to open Harbor.
fn Board.copy_link(self, post: Str) -> Text {
  tab = @ann.open_tab(@path_of("Harbor"))
  tab.click(css("#post-{@id_of(post)} button", text: "Copy link"))
  tab.copied() else panic("it's been copied")
}

// Bo replies to Flood with both of the links. Returns what he typed.
fn Board.link_from_flood(self) -> Text {
  typed = "See {@copy_link("Harbor")}, and ({@copy_link("it burns")})."
  _ = answer(@bo, @comic, @id_of("Flood"), typed, "")
  typed
}

// Returns each conversation's title, with its numbers of replies and of unread posts.
fn counts_in(listed: [talk.Summary]) -> List<(Text, Int, Int)> {
  listed.map(it => (copy it.title, it.reply_count, it.unread_count))
}

fn last_post(tab: BrowserTab) -> Text? { tab.texts(css(".bubble")).last() }

fn links_in(tab: BrowserTab) -> List<Text> { tab.texts(css(".bubble a")) }

fn highlighted_in(tab: BrowserTab) -> List<Text> { tab.texts(css(".highlighted .bubble")) }

test "addresses read as titles and lead to their posts, which stay unread until then"
    with scenarios, test_tabs {
  play_under_every_name(() => {
    board = board_with_flood()
    _ = board.link_from_flood()
    tab = board.cy.open_tab(board.path_of("Flood"))
    expect last_post(tab) == "See Harbor, and (Ann's reply in Harbor)."
    expect links_in(tab) == ["Harbor", "Ann's reply in Harbor"]
    for label in links_in(tab) { tab.hover(label) }
    wait(5s)
    expect counts_in(talk_list(board.cy, board.comic)) == [("Flood", 1, 0), ("Harbor", 2, 3)]

    tab.click("Ann's reply in Harbor")
    expect tab.texts(css(".bubble")) == ["Harbor", "lovely art", "it burns"]
    expect highlighted_in(tab) == ["it burns"]
    expect counts_in(talk_list(board.cy, board.comic)) == [("Flood", 1, 0), ("Harbor", 2, 0)]

    tab.back()
    tab.click("Harbor")
    expect tab.address() == board.path_of("Harbor") and highlighted_in(tab).is_empty()
  })
}

test "a link follows a new title and keeps to its reply, while the words stay as typed"
    with scenarios, test_tabs {
  play_under_every_name(() => {
    board = board_with_flood()
    typed = board.link_from_flood()
    tab = board.bo.open_tab(board.path_of("Flood"))
    was = Revision { title: "Harbor", body: "Harbor" }
    change = Edit.of(was, Revision { ..was, title: "The docks" })
    _ = board.ann.send(Server.posts.revise(board.comic, board.id_of("Harbor"), change))
    board.ann.send(Server.posts.delete(board.id_of("lovely art")))
    _ = answer(board.ann, board.comic, board.id_of("Harbor"), "another", "")
    expect becomes_true(
      2s,
      () => last_post(tab) == "See The docks, and (Ann's reply in The docks).",
    )
    expect not tab.is_visible("(edited)")
    expect talk_list(board.cy, board.comic, search: "docks").map(it => it.title) == ["The docks"]
    expect talk_list(board.cy, board.comic, search: board.id_of("it burns")).map(it => it.title)
      == ["Flood"]

    tab.click(css(".indent-1 button", text: "Edit"))
    expect tab.value("Your post") == typed
    tab.click("Save")
    expect links_in(tab).size == 2 and not tab.is_visible("(edited)")
    tab.click("Ann's reply in The docks")
    expect highlighted_in(tab) == ["it burns"]

    kill()
    start([])
    tab.visit(board.path_of("Flood"))
    tab.click("Ann's reply in The docks")
    expect highlighted_in(tab) == ["it burns"]
  })
}

test "a deleted reply's address is plain text, and so is an empty conversation's"
    with scenarios, test_tabs {
  play_under_every_name(() => {
    board = board_with_flood()
    typed = board.link_from_flood()
    tab = board.cy.open_tab(board.path_of("Flood"))
    reply = board.address(board.id_of("it burns"))
    board.ann.send(Server.posts.delete(board.id_of("it burns")))
    expect becomes_true(2s, () => last_post(tab) == "See Harbor, and ({reply}).")
    expect links_in(tab) == ["Harbor"]
    expect board.cy.open_tab(board.path_of("it burns")).is_visible(state.not_visible().message)

    board.ann.send(Server.posts.delete(board.id_of("Harbor")))
    expect becomes_true(2s, () => links_in(tab) == ["Deleted post"])

    board.ann.send(Server.posts.delete(board.id_of("lovely art")))
    expect becomes_true(2s, () => last_post(tab) == typed)
    expect links_in(tab).is_empty()
    expect board.cy.open_tab(board.path_of("Harbor")).is_visible(state.not_visible().message)
  })
}

test "an address from a section is a link, and other addresses are plain text"
    with scenarios, test_tabs {
  play(() => {
    board = board_with_flood()
    Board { comic, books, .. } = board
    tab = board.bo.open_tab("/comics/{comic}/sections/{books}/1")
    tab.click("Harbor")
    from_section = "{site}{tab.address()}"
    expect from_section.contains("section=1")

    others = [
      "{site}/comics/{comic}/shelf",
      board.address("0".repeat(24)),
      "https://other.test{board.path_of("Harbor")}",
      "{site}.other.test{board.path_of("Harbor")}",
      "{site}{post_path(99, board.id_of("Harbor"))}",
    ].join(" ")

    tab.visit(board.path_of("Flood"))
    tab.click("Reply")
    tab.type("Your reply", "{from_section} {others}")
    tab.click("Send reply")
    expect last_post(tab) == "Harbor {others}" and links_in(tab) == ["Harbor"]
    tab.click("Harbor")
    expect tab.address() == board.path_of("Harbor")
  })
}

test "a link may lead to another comic, and goes by my reading there" with scenarios, test_tabs {
  play_under_every_name(() => {
    board = board_with_flood()
    other = signed_in("admin").send(Server.comics.add(Comic { title: "Saltmarsh" }))
    reply = board.copy_link("it burns")
    opening = Opening { title: "About {reply}", body: reply, gives_away: ["Nothing"] }
    id = board.cy.send(Server.posts.begin(other, opening))
    tab = board.ann.open_tab("/comics/{other}")
    expect tab.texts(css(".excerpt")) == [reply]
    tab.click("About {reply}")
    expect tab.texts(css(".subject")) == ["About {reply}"]
    expect last_post(tab) == "Ann's reply in Harbor"
    tab.click("Ann's reply in Harbor")
    expect tab.title() == "Harbor · Tidewalker" and highlighted_in(tab) == ["it burns"]

    expect last_post(joined("Di").open_tab(post_path(other, id))) == reply
  })
}

test "a hidden post's address is plain text until I've read far enough" with scenarios, test_tabs {
  play_under_every_name(() => {
    board = board_with_flood()
    Board { comic, books, ann, bo, cy, .. } = board
    untick(cy, comic, books, 2)

    // One is a hidden conversation, and one a hidden reply. In the third, only a hidden reply is
    // left, which doesn't declare anything itself.
    emptied = begin_talk(ann, comic, "Emptied", "2")
    late = answer(ann, comic, emptied, "Late", "7")
    heir = answer(bo, comic, late, "Heir", "")
    for id in [copy emptied, late] { ann.send(Server.posts.delete(id)) }
    sinks = answer(bo, comic, board.id_of("it burns"), "It sinks", "6")
    typed = [board.id_of("Flood"), sinks, emptied, heir].map(id => board.address(id)).join(" ")
    list = begin_talk(ann, comic, "Reading list", "")
    _ = answer(ann, comic, list, typed, "")

    tab = cy.open_tab(post_path(comic, list))
    expect last_post(tab) == typed and links_in(tab).is_empty()
    expect ["Flood", "Harbor", "reply in"].all(word => not tab.received_text().contains(word))

    finish(cy, comic, books, 2)
    expect becomes_true(2s, () => {
      links_in(tab)
        == ["Flood", "Bo's reply in Harbor", "Deleted post", "Bo's reply in Deleted post"]
    })

    untick(cy, comic, books, 2)
    expect becomes_true(2s, () => last_post(tab) == typed)
  })
}

test "a link doesn't give away a reported title, or unfold a reported reply"
    with scenarios, test_tabs {
  play_under_every_name(() => {
    board = board_with_flood()
    _ = board.link_from_flood()
    for id in [board.id_of("Harbor"), board.id_of("it burns")] {
      board.bo.send(Server.reports.set(board.comic, id, :spoiler))
    }

    tab = board.cy.open_tab(board.path_of("Flood"))
    expect links_in(tab) == ["Reported post", "Ann's reply in Reported post"]
    expect not tab.received_text().contains("Harbor")
    tab.click("Ann's reply in Reported post")
    expect tab.count(css(".highlighted .fold")) == 1 and tab.texts(css(".bubble")) == ["lovely art"]
  })
}

test "a link within a conversation scrolls to its reply each time, and Back returns"
    with scenarios, test_tabs {
  play(() => {
    board = board_with_flood()
    (comic, ann, harbor) = (board.comic, board.ann, board.id_of("Harbor"))
    replies = List.filled_by(24, number => answer(ann, comic, harbor, "Reply {number}", ""))
    tab = board.cy.open_tab(post_path(comic, replies[0]))
    tab.click(css("#post-{replies[12]} button", text: "Copy link"))
    _ = answer(ann, comic, harbor, tab.copied() else panic("it's been copied"), "")
    expect becomes_true(2s, () => links_in(tab).size == 1)

    linked = css(".bubble", text: "Reply 12")
    for round in 0..4 {
      tab.click("Ann's reply in Harbor")
      wait(1s)
      expect highlighted_in(tab) == ["Reply 12"] and 0.0 < tab.bounding_box(linked).y < 350.0
      if round == 0 {
        tab.back()
        wait(1s)
        expect highlighted_in(tab) == ["Reply 0"] and tab.bounding_box(linked).y < 0.0
      }
    }
  })
}

// ## Where a link ends

test "whatever follows an address is the writer's text" with scenarios, test_tabs {
  play_under_every_name(() => {
    board = board_with_flood()
    Board { comic, books, ann, .. } = board
    harbor = board.id_of("Harbor")
    (copied, reply) = (board.copy_link("Harbor"), board.copy_link("lovely art"))
    tab = ann.open_tab("/comics/{comic}/sections/{books}/1")
    tab.click("Harbor")
    opened = "{site}{tab.address()}"
    expect opened.ends_with("page=1")

    for (typed, shown, link_count) in [
      ("See {opened}--not the ending", "See Harbor--not the ending", 1),
      ("See {copied}--not the ending", "See Harbor--not the ending", 1),
      ("See {opened}-not it", "See Harbor-not it", 1),
      ("{copied}/{reply}", "Harbor/Ann's reply in Harbor", 2),
      ("{opened}/{reply}", "Harbor/Ann's reply in Harbor", 2),
      ("{opened}/{opened}", "Harbor/Harbor", 2),
      ("{copied}?search=it+burns", "Harbor?search=it+burns", 1),
      ("{copied}#top", "Harbor#top", 1),
    ] {
      id = answer(ann, comic, harbor, typed, "")
      expect becomes_true(2s, () => tab.count(css("#post-{id}")) == 1)
      expect last_post(tab) == shown and tab.count(css("#post-{id} .bubble a")) == link_count
    }
  })
}

test "an address from a section's search is one link, with nothing after it"
    with scenarios, test_tabs {
  play(() => {
    board = board_with_flood()
    Board { comic, books, ann, bo, .. } = board
    _ = begin_talk(ann, comic, "It burns-down.", "")
    tab = bo.open_tab("/comics/{comic}/sections/{books}/no-spoilers")
    tab.type("Search", "it burns-down.")
    tab.click("It burns-down.")
    opened = "{site}{tab.address()}"
    expect opened.contains("burns-down.&page=1")

    tab.visit(board.path_of("Harbor"))
    tab.click(css("#post-{board.id_of("Harbor")} button", text: "Reply"))
    tab.type("Your reply", opened)
    tab.click("Send reply")
    expect last_post(tab) == "It burns-down." and links_in(tab) == ["It burns-down."]
  })
}
