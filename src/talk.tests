import test_tabs { becomes_true, css, wait }
import server/scenarios { TestClient }
import ./account { joined, signed_in }
import ./boards { add_comic, Board, fill_board, Sample }
import ./conversations
import ./main { play }
import ./posts { answer, begin_talk, up_to_date }
import ./reading { catch_up, finish, untick }

// Returns the first page of the member's Talk list.
pub fn talk_list(
  member: TestClient,
  comic: Int,
  show: Filter = :everything,
  search: Search = "",
) -> List<Summary> {
  member.send(Server.talk.list(comic, show, search)).conversations
}

test "the list's order, counts and previews come only from what the reader may see"
    with scenarios, test_tabs {
  play(() => {
    (comic, bo) = (add_comic(signed_in("admin")), joined("bo"))
    _ = fill_board(up_to_date("ann", comic), comic)
    finish(bo, comic.id, comic.books, 1)
    tab = bo.open_tab("/comics/{comic.id}")
    expect tab.texts(css("h3")) == ["Welcome", "Harbor"]
    expect tab.texts(css(".needs")) == ["No spoilers", "ch. 2"]
    expect tab.texts(css(".replies")) == ["0 replies", "1 reply"]
    expect tab.texts(css(".latest p")) == ["ann Lovely art"]

    tab.click("I've finished Volume 2")
    expect tab.texts(css("h3")) == ["Harbor", "Cat story", "The flood", "Welcome"]
    expect tab.texts(css(".replies")) == ["3 replies", "0 replies", "0 replies", "0 replies"]
    expect tab.texts(css(".latest p")) == ["ann I cried"]

    tab.click("Undo")
    expect tab.texts(css("h3")) == ["Welcome", "Harbor"]
  })
}

test "on a phone, a card's counts stay together, and my reading is above the list"
    with scenarios, test_tabs {
  play(() => {
    (comic, bo) = (add_comic(signed_in("admin")), joined("bo"))
    _ = fill_board(up_to_date("ann", comic), comic)
    finish(bo, comic.id, comic.books, 1)
    tab = bo.open_tab("/comics/{comic.id}")
    expect not tab.is_visible(css(".short-reading"))

    for width in 320..=440 by 20 {
      tab.resize(width, 800)
      replies = tab.bounding_boxes(css(".replies"))
      expect replies.size == 2
      for at, unread in tab.bounding_boxes(css(".unread")) {
        expect (unread.y - replies[at].y).abs() < 5.0
      }
    }

    expect tab.bounding_box(css(".short-reading")).y < tab.bounding_box("Search").y
    expect tab.has_text(css(".short-reading"), "4 of 13 chapters")
    tab.click(css(".short-reading button"))
    expect tab.has_text(css(".short-reading"), "9 of 13 chapters")
  })
}

test "each empty tab says why, and so does the caption of a reader who has unlocked nothing"
    with scenarios, test_tabs {
  play(() => {
    board = Board.with_translation()
    tab = board.cy.open_tab("/comics/{board.comic}")
    expect tab.texts(css(".caption p"))
      == ["You haven't ticked anything yet, so you only see talk that has no spoilers."]
    expect tab.texts(css(".empty strong")) == ["No conversations for you yet"]
    for (label, says) in [
      ("Unlocked 0", "Nothing unlocked"),
      ("Unread 0", "You're all caught up"),
      ("Yours 0", "Nothing of yours to show"),
    ] {
      tab.click(label)
      expect tab.texts(css(".empty strong")) == [says]
    }

    finish(board.cy, board.comic, board.edition("English"), 1)
    wait(5s)
    expect tab.texts(css(".caption p")) == ["Volume 1 of English hasn't unlocked any talk yet."]
    expect tab.count(css(".caption a")) == 0
  })
}

test "a double click doesn't tick a second issue" with scenarios, test_tabs {
  play(() => {
    (comic, bo) = (add_comic(signed_in("admin")), joined("bo"))
    catch_up(bo, comic.id, comic.magazine, 3)
    tab = bo.open_tab("/comics/{comic.id}")
    expect tab.is_visible("No conversations for you yet")
    tab.double_click("I've finished Issue 4")
    expect tab.is_visible("4 of 13 chapters")
  })
}

test "pages are counted without the hidden conversations" with scenarios {
  play(() => {
    (comic, bo) = (add_comic(signed_in("admin")), joined("bo"))
    ann = up_to_date("ann", comic)
    for number in 1..=42 {
      _ = begin_talk(ann, comic.id, "{number}", if number % 2 == 0 { "9" } else { "" })
    }

    expect bo.send(Server.talk.list(comic.id, page: 0)).conversations.last()?.title == "3"
    last = bo.send(Server.talk.list(comic.id, page: 3))
    expect (last.page, last.page_count) == (2, 2)
      and last.conversations.map(it => it.title) == ["1"]
  })
}

test "a search finds titles and replies, but none that are hidden" with scenarios, test_tabs {
  play(() => {
    (comic, bo) = (add_comic(signed_in("admin")), joined("bo"))
    _ = fill_board(up_to_date("ann", comic), comic)
    finish(bo, comic.id, comic.books, 1)
    tab = bo.open_tab("/comics/{comic.id}")
    tab.type("Search", "ART lövely")
    expect becomes_true(2s, () => tab.texts(css("h3")) == ["Harbor"])
    tab.type("Search", "burns")
    expect becomes_true(2s, () => tab.is_visible("No matches"))
    expect tab.texts(css("[role=tab]")).all(it => it.ends_with(" 0"))
    tab.click("I've finished Volume 2")
    expect tab.texts(css("h3")) == ["Harbor"]
  })
}

test "a search can have 200 characters, and a longer one is refused" with scenarios, test_tabs {
  play(() => {
    (comic, ann) = (add_comic(signed_in("admin")), joined("ann"))
    _ = begin_talk(ann, comic.id, "Café", "")
    longest = "é ".repeat(100)
    expect ann.post("/_calls/talk/list", search_call(comic, longest)).contains("Café")
    expect ann.post("/_calls/talk/list", search_call(comic, "{longest}é")).status() == 400

    // A link with such a search opens the list without it.
    tab = ann.open_tab("/comics/{comic.id}?search={"z".repeat(201)}")
    expect tab.texts(css("h3")) == ["Café"] and tab.value("Search") == ""
  })
}

fn search_call(comic: Sample, search: Str) -> Text {
  "\{\"comic\": {comic.id}, \"search\": \"{search}\"}"
}

test "an author can find and delete their hidden post, without being shown its words"
    with scenarios, test_tabs {
  play(() => {
    (comic, bo) = (add_comic(signed_in("admin")), joined("bo"))
    harbor = fill_board(up_to_date("ann", comic), comic)
    catch_up(bo, comic.id, comic.books, 2)
    _ = (answer(bo, comic.id, harbor, "Boats!", ""), begin_talk(bo, comic.id, "My theory", "8"))
    untick(bo, comic.id, comic.books, 2)
    tab = bo.open_tab("/comics/{comic.id}")
    tab.click("Yours 1")
    expect tab.texts(css("h3")) == ["Harbor"]
    expect tab.texts(css(".own-hidden small")) == ["Gives away ch. 8"]
    expect not tab.received_text().contains("My theory")
    tab.click("Delete")
    tab.click("Delete it")
    expect tab.count(css(".own-hidden")) == 0
  })
}

test "a deleted post that holds up a reply has no author, and is in no count" with scenarios {
  play(() => {
    (comic, bo) = (add_comic(signed_in("admin")), joined("bo"))
    (ann, cy) = (up_to_date("ann", comic), up_to_date("cy", comic))
    id = begin_talk(ann, comic.id, "Hello", "")
    gone = answer(cy, comic.id, id, "Gone", "4")
    _ = answer(ann, comic.id, gone, "Still here", "")
    cy.send(Server.posts.delete(gone))
    finish(bo, comic.id, comic.books, 1)

    summary = copy talk_list(bo, comic.id)[0]
    expect summary.reply_count == 1 and summary.unread_count == 2 and summary.gain == :replies(1)
    expect talk_list(cy, comic.id, show: :own).is_empty()
    expect not bo.post_call(Server.conversations.get(comic.id, id)).contains("\"cy\"")
  })
}

test "a reply that arrives while a conversation is being marked as read stays unread"
    with scenarios {
  play(() => {
    (comic, ann, bo) = (add_comic(signed_in("admin")), joined("ann"), joined("bo"))
    id = begin_talk(ann, comic.id, "Hello", "")
    _ = answer(ann, comic.id, id, "One more thing", "")
    bo.send(Server.conversations.mark_read(comic.id, id, [copy id]))
    expect talk_list(bo, comic.id)[0].unread_count == 1
  })
}

expect excerpt("é".repeat(160)) == "é".repeat(160)
expect excerpt("é".repeat(161)) == "{"é".repeat(160)}…"

// The server also sends a sign of life now and then, so this looks between two of those.
test "an open page is sent nothing when a hidden post is saved" with scenarios, test_tabs {
  play(() => {
    comic = add_comic(signed_in("admin"))
    ann = up_to_date("ann", comic)
    id = begin_talk(ann, comic.id, "Hello", "")
    tab = joined("bo").open_tab("/comics/{comic.id}")
    wait(5s)
    received = tab.received_text()
    _ = (
      answer(ann, comic.id, id, "The king dies", "12"),
      begin_talk(ann, comic.id, "Finale", "12"),
    )
    wait(5s)
    expect tab.received_text() == received

    _ = answer(ann, comic.id, id, "Welcome", "")
    expect becomes_true(1s, () => tab.is_visible("1 reply"))
  })
}
