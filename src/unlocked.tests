import test_tabs { css, open_tab }
import server/scenarios { TestClient }
import ./account { join_by_form, joined, sign_in_by_form, signed_in }
import ./boards { add_comic, fill_board, Sample }
import ./main { play }
import ./posts { answer, begin_talk, pick_chapters, up_to_date }
import ./reading { catch_up, finish, untick }
import ./talk { talk_list }

fn unlocked_for(member: TestClient, comic: Sample) -> List<(Text, Gain)> {
  talk_list(member, comic.id, show: :unlocked).map(it => (it.title, it.gain))
}

test "a volume unlocks only what the reader's other releases hadn't" with scenarios {
  play(() => {
    (comic, bo) = (add_comic(signed_in("admin")), joined("bo"))
    _ = fill_board(up_to_date("ann", comic), comic)
    expect unlocked_for(bo, comic).is_empty()
    catch_up(bo, comic.id, comic.english, 2)
    expect unlocked_for(bo, comic) == [("Harbor", :replies(2)), ("The flood", :conversation)]
    finish(bo, comic.id, comic.books, 2)
    expect unlocked_for(bo, comic) == [("Cat story", :conversation)]
    finish(bo, comic.id, comic.books, 1)
    expect unlocked_for(bo, comic).is_empty()

    // Unticking the last release goes back to the one before it.
    untick(bo, comic.id, comic.books, 1)
    expect unlocked_for(bo, comic) == [("Cat story", :conversation)]
  })
}

test "a volume that fills a gap unlocks the replies that were waiting on it" with scenarios {
  play(() => {
    (comic, bo) = (add_comic(signed_in("admin")), joined("bo"))
    _ = fill_board(up_to_date("ann", comic), comic)
    finish(bo, comic.id, comic.books, 2)
    expect unlocked_for(bo, comic) == [("Cat story", :conversation), ("The flood", :conversation)]
    finish(bo, comic.id, comic.books, 1)
    expect unlocked_for(bo, comic) == [("Harbor", :conversation)]
  })
}

test "a conversation that only now appears is unlocked, though its opening was deleted"
    with scenarios {
  play(() => {
    (comic, bo) = (add_comic(signed_in("admin")), joined("bo"))
    ann = up_to_date("ann", comic)
    id = begin_talk(ann, comic.id, "Hello", "")
    _ = answer(ann, comic.id, id, "Lovely art", "3")
    ann.send(Server.posts.delete(id))
    expect talk_list(bo, comic.id).is_empty()
    finish(bo, comic.id, comic.books, 1)
    expect bo.send(Server.unlocked.tally(comic.id)) == Tally { conversations: 1 }
  })
}

test "ticking a volume says what it unlocked, and leads to those posts" with scenarios, test_tabs {
  play(() => {
    (comic, bo) = (add_comic(signed_in("admin")), joined("bo"))
    _ = fill_board(up_to_date("ann", comic), comic)
    finish(bo, comic.id, comic.books, 1)
    tab = bo.open_tab("/comics/{comic.id}/shelf")
    expect tab.texts(css(".caption p")) == ["Volume 1 of Comet Books unlocked 1 conversation."]
    tab.click("Volume 2")
    expect tab.texts(css(".caption p"))
      == ["Volume 2 of Comet Books unlocked 2 conversations, and 2 replies elsewhere."]

    tab.click("See what's new")
    expect tab.texts(css("h3")) == ["Harbor", "Cat story", "The flood"]
    expect tab.texts(css(".unlocked")) == ["2 replies unlocked", "Unlocked", "Unlocked"]
    expect tab.texts(css("[role=tab]")) == ["All 4", "Unlocked 3", "Unread 4", "Yours 0"]
    tab.click("Harbor")
    expect tab.texts(css(".post:has(.unlocked) .bubble")) == ["It burns down", "I cried"]
  })
}

test "the example in README.md runs as it's written" with scenarios, test_tabs {
  play(() => {
    tab = open_tab("/")
    sign_in_by_form(tab, "admin", "a-password")
    tab.click("Add a comic")
    tab.type("Title", "Tidewalker")
    tab.click("Add comic")
    tab.click("Add an edition")
    tab.type("Name", "Books")
    tab.type("Format", "Collected books")
    tab.click("Add edition")
    tab.type("Chapters", "1-8")
    tab.type("Chapters in each", "4")
    tab.click("Add")
    tab.click("My shelf")
    tab.click("Volume 1")
    tab.click("Talk")
    tab.click("Start a conversation")
    tab.type("Title", "Harbor")
    tab.type("Your post", "It burns down!")
    pick_chapters(tab, "What it gives away", "2")
    tab.click("Post")

    tab.click("Sign out")
    join_by_form(tab, "bo", shown_as: "Bo")
    tab.click("Tidewalker")
    expect tab.is_visible("No conversations for you yet")
    tab.click("My shelf")
    tab.click("Volume 1")
    expect tab.texts(css(".caption p")) == ["Volume 1 of Books unlocked 1 conversation."]
    tab.click("See what's new")
    tab.click("Harbor")
    expect tab.texts(css(".bubble")) == ["It burns down!"]
  })
}
