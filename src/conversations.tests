import test_tabs { becomes_true, BrowserTab, css, in_row, wait }
import server/scenarios
import ./account { joined, signed_in }
import ./boards { add_comic, Board, fill_board }
import ./main { play }
import ./posts { answer, begin_talk, outline, pick_chapters, post_path, up_to_date }
import ./reading { catch_up, finish, untick }
import ./talk { talk_list }

test "a reply shows at once for those who may see it, and never for the rest"
    with scenarios, test_tabs {
  play(() => {
    (comic, bo, cy) = (add_comic(signed_in("admin")), joined("bo"), joined("cy"))
    ann = up_to_date("ann", comic)
    address = post_path(comic.id, fill_board(ann, comic))
    finish(bo, comic.id, comic.books, 1)
    catch_up(cy, comic.id, comic.books, 2)
    (anns, bos, cys) = (ann.open_tab(address), bo.open_tab(address), cy.open_tab(address))

    cys.click(in_row("Lovely art", "Reply"))
    cys.type("Your reply", "Wait for the flood")
    pick_chapters(cys, "What else it gives away", "7")
    expect cys.texts(css(".audience dd")) == ["After Issue 7", "After Volume 2", "After Volume 2"]
    cys.click("Send reply")
    wait(5s)
    expect anns.texts(css(".bubble"))
      == ["Harbor", "Lovely art", "Wait for the flood", "It burns down", "I cried"]
    expect anns.texts(css(".post .needs")) == ["ch. 2", "ch. 2–3", "ch. 2–3, 7", "ch. 2, 6"]
    expect bos.texts(css(".bubble")) == ["Harbor", "Lovely art"]
    expect not bos.received_text().contains("flood") and not bos.received_text().contains("cried")
  })
}

test "a reply whose answer is lost is saved once" with scenarios, test_tabs {
  play(() => {
    (comic, ann) = (add_comic(signed_in("admin")), joined("ann"))
    id = begin_talk(ann, comic.id, "Hello", "")
    tab = ann.open_tab(post_path(comic.id, id))
    tab.click("Reply")
    tab.type("Your reply", "Hi")
    tab.set_network(:lost_reply(1))
    tab.click("Send reply")
    wait(1m)
    expect tab.texts(css(".bubble")) == ["Hello", "Hi"]
  })
}

test "an open conversation closes when its chapter is unticked elsewhere"
    with scenarios, test_tabs {
  play(() => {
    comic = add_comic(signed_in("admin"))
    ann = up_to_date("ann", comic)
    tab = ann.open_tab(post_path(comic.id, fill_board(ann, comic)))
    untick(ann, comic.id, comic.magazine, 2)
    wait(5s)
    expect tab.is_visible("That post doesn't exist, or it needs chapters that you haven't ticked.")
    expect not tab.screen().contains("Harbor") and not tab.title().contains("Harbor")
  })
}

test "an author edits a post to give more away, which hides its replies too, and deletes it"
    with scenarios, test_tabs {
  play(() => {
    (comic, bo) = (add_comic(signed_in("admin")), joined("bo"))
    ann = up_to_date("ann", comic)
    id = begin_talk(bo, comic.id, "Hello", "")
    _ = answer(bo, comic.id, answer(ann, comic.id, id, "Hi", ""), "Hi yourself", "")
    tab = ann.open_tab(post_path(comic.id, id))
    expect tab.count("Edit") == 1 and tab.count("Delete") == 1
    tab.click("Edit")
    tab.type("Your post", "The king dies")
    pick_chapters(tab, "What else it gives away", "12")
    tab.click("Save")
    expect tab.texts(css(".bubble")) == ["Hello", "The king dies", "Hi yourself"]
    expect tab.is_visible("(edited)") and outline(bo, comic.id, id) == ["Hello"]

    tab.click("Delete")
    tab.click("Delete it")
    expect tab.texts(css(".bubble")) == ["Hello", "Hi yourself"]
    expect tab.is_visible("This post was deleted.") and outline(bo, comic.id, id) == ["Hello"]
  })
}

test "a reply that's unlocked after a visit is unread, though it's older than the visit"
    with scenarios, test_tabs {
  play(() => {
    (comic, bo) = (add_comic(signed_in("admin")), joined("bo"))
    _ = fill_board(up_to_date("ann", comic), comic)
    finish(bo, comic.id, comic.books, 1)
    tab = bo.open_tab("/comics/{comic.id}")
    expect tab.texts(css(".unread")) == ["1 unread", "2 unread"]
    tab.click("Harbor")
    tab.click("All conversations")
    tab.click("Unread 1")
    expect tab.texts(css("h3")) == ["Welcome"]

    tab.click("I've finished Volume 2")
    expect tab.texts(css(".unread")) == ["2 unread", "1 unread", "1 unread", "1 unread"]
    tab.click("Harbor")
    wait(5s)
    expect tab.texts(css(".post:has(.unread) .bubble")) == ["It burns down", "I cried"]
    tab.reload()
    expect tab.count(css(".unread")) == 0
  })
}

test "a post's label has its own chapters and those of every post above it"
    with scenarios, test_tabs {
  play(() => {
    comic = add_comic(signed_in("admin"))
    ann = up_to_date("ann", comic)
    id = begin_talk(ann, comic.id, "Opening", "1")
    _ = answer(ann, comic.id, answer(ann, comic.id, id, "A", "5"), "Under A", "7")
    _ = answer(ann, comic.id, id, "Later", "3")
    expect ann.open_tab(post_path(comic.id, id)).texts(css(".post .needs"))
      == ["ch. 1", "ch. 1, 5", "ch. 1, 5, 7", "ch. 1, 3"]
  })
}

test "a reply to a reply says whom it answers, and is indented up to four deep"
    with scenarios, test_tabs {
  play(() => {
    board = Board.with_translation()
    Board { comic, ann, bo, .. } = board
    var chain: List<Text> = [board.id_of("Harbor")]
    for at, author in [copy bo, copy ann, copy bo, copy ann, copy bo] {
      chain.push(answer(author, comic, chain[at], "Reply {at + 1}", ""))
    }

    tab = ann.open_tab(board.path_of("Harbor"))
    expect chain[1..].map(id => addressee_of(tab, id)) == ["", "to Bo", "to Ann", "to Bo", "to Ann"]
    edges = chain.map(id => tab.bounding_box(css("#post-{id} .byline")).x)
    expect edges[0] < edges[1] < edges[2] < edges[3] < edges[4] and edges[4] == edges[5]

    tab.click(css("#post-{chain[2]} button", text: "Delete"))
    tab.click("Delete it")
    expect addressee_of(tab, chain[3]) == "to a deleted post"
  })
}

fn addressee_of(tab: BrowserTab, id: Str) -> Text {
  tab.texts(css("#post-{id} .byline > span.muted")).join("")
}

// ## A reply's address

test "a reply's address shows and marks its whole conversation, and highlights only that reply"
    with scenarios, test_tabs {
  play(() => {
    comic = add_comic(signed_in("admin"))
    (ann, cy) = (up_to_date("ann", comic), up_to_date("cy", comic))
    harbor = begin_talk(ann, comic.id, "Harbor", "2")
    _ = answer(ann, comic.id, harbor, "lovely art", "")
    burns = answer(ann, comic.id, harbor, "it burns", "")
    tab = cy.open_tab(post_path(comic.id, burns))
    expect tab.texts(css(".subject")) == ["Harbor"]
    expect tab.texts(css(".bubble")) == ["Harbor", "lovely art", "it burns"]
    expect tab.texts(css(".highlighted .bubble")) == ["it burns"]
    expect tab.texts(css(".post > .sr-only")) == ["The linked reply"]
    expect talk_list(cy, comic.id).map(it => it.unread_count) == [0]

    tab.visit(post_path(comic.id, harbor))
    expect tab.count(css(".bubble")) == 3 and tab.count(css(".highlighted")) == 0
  })
}

test "the page starts at the reply, and a new one doesn't move it" with scenarios, test_tabs {
  play(() => {
    comic = add_comic(signed_in("admin"))
    (ann, cy) = (up_to_date("ann", comic), up_to_date("cy", comic))
    harbor = begin_talk(ann, comic.id, "Harbor", "2")

    // The page gets shorter once these addresses are drawn as links.
    _ = answer(
      ann,
      comic.id,
      harbor,
      "https://page.test{post_path(comic.id, harbor)} ".repeat(80),
      "",
    )
    replies = List.filled_by(24, number => answer(ann, comic.id, harbor, "Reply {number}", ""))
    tab = cy.open_tab(post_path(comic.id, replies[12]))
    wait(1s)
    linked = css(".bubble", text: "Reply 12")
    start = tab.bounding_box(linked).y
    expect 0.0 < start < 350.0 and tab.count(css(".bubble a")) == 80

    _ = answer(ann, comic.id, harbor, "Later", "")
    expect becomes_true(2s, () => tab.is_visible("Later"))
    expect tab.bounding_box(linked).y == start
  })
}

test "a deleted or hidden reply's address is like one that never existed, and marks nothing"
    with scenarios, test_tabs {
  play(() => {
    admin = signed_in("admin")
    (comic, other, bo) = (add_comic(admin), add_comic(admin, "Saltmarsh"), joined("bo"))
    ann = up_to_date("ann", comic)
    finish(bo, comic.id, comic.books, 1)
    harbor = begin_talk(ann, comic.id, "Harbor", "2")
    (gone, hidden) =
      (answer(ann, comic.id, harbor, "Oops", ""), answer(ann, comic.id, harbor, "No!", "6"))
    kept = answer(ann, comic.id, gone, "What?", "")
    ann.send(Server.posts.delete(gone))

    for (comic_id, id) in [
      (comic.id, gone),
      (comic.id, hidden),
      (comic.id, "0"),
      (other.id, kept),
    ] {
      expect bo.open_tab(post_path(comic_id, id)).texts(css("h1"))
        == ["That post doesn't exist, or it needs chapters that you haven't ticked."]
    }

    expect talk_list(bo, comic.id).map(it => it.unread_count) == [2]
  })
}

test "each undeleted post's address can be copied, however its conversation was opened"
    with scenarios, test_tabs {
  play(() => {
    comic = add_comic(signed_in("admin"))
    (ann, cy) = (up_to_date("ann", comic), up_to_date("cy", comic))
    harbor = begin_talk(ann, comic.id, "Harbor", "2")
    gone = answer(ann, comic.id, harbor, "Oops", "")
    burns = answer(ann, comic.id, gone, "it burns", "")
    ann.send(Server.posts.delete(gone))

    from_section = "{post_path(comic.id, harbor)}?edition={comic.books}&section=1"
    for path in [from_section, post_path(comic.id, burns)] {
      tab = cy.open_tab(path)
      expect tab.count(css(".post")) == 3 and tab.count("Copy link") == 2
      for id in [copy harbor, copy burns] {
        tab.click(css("#post-{id} button", text: "Copy link"))
        expect tab.copied() == "https://page.test{post_path(comic.id, id)}"
        wait(1s)
      }

      expect tab.texts(css(".toast")).any(it => it.contains("Link copied"))
    }
  })
}
