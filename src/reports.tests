import calls { Edit }
import tasks
import test_tabs { css, in_row, wait }
import server/scenarios { TestClient, kill, start }
import ../share/reporting
import ./account { joined, signed_in }
import ./boards { add_comic, Sample }
import ./main { play }
import ./people { invited }
import ./posts { answer, begin_talk, outline, pick_chapters, post_path, Revision, up_to_date }
import ./reading { finish }
import ./talk { talk_list }

// Returns a post as this member's screen has it now.
pub fn case_of(member: TestClient, comic: Int, conversation: Str, id: Str) -> Seen<Case> {
  shown = member.send(Server.conversations.get(comic, conversation))
  post = shown.first_where(it => it.id == id) else panic("it's shown")
  Seen.of(Case {
    id,
    words: post.words else panic("it isn't deleted"),
    reported_for: post.reported_for,
  })
}

// Calls the export with no server, and then makes its change as the server would.
pub fn set_directly(edit db: State, edit tx: Tx, comic: Int, id: Text, reason: Reason?) {
  user = backend.fake_user(tx.user_id)
  set(user, comic, id, reason).value.save(user, edit db, edit tx)
}

test "a reported post is kept out of previews until the report is taken back" with scenarios {
  play(() => {
    (comic, ann, bo) = (add_comic(signed_in("admin")), joined("ann"), joined("bo"))
    id = begin_talk(ann, comic.id, "The king dies", "")
    _ = answer(ann, comic.id, id, "Oh no", "")
    last = answer(ann, comic.id, id, "So does the queen", "")
    for post in [copy id, last] { bo.send(Server.reports.set(comic.id, post, :spoiler)) }
    listed = joined("cy").post_call(Server.talk.list(comic.id))
    expect not listed.contains("king") and not listed.contains("queen") and listed.contains("Oh no")

    ann.send(Server.reports.set(comic.id, id, none))
    expect talk_list(bo, comic.id)[0].title == "Reported post"
    bo.send(Server.reports.set(comic.id, id, none))
    expect talk_list(bo, comic.id)[0].title == "The king dies"
  })
}

test "chapters that an editor adds hide a post and its replies, and end only spoiler reports"
    with scenarios {
  play(() => {
    (comic, (ed, _), bo) = (add_comic(signed_in("admin")), invited("ed", :editor), joined("bo"))
    ann = up_to_date("ann", comic)
    id = begin_talk(ann, comic.id, "start", "")
    careless = answer(ann, comic.id, id, "careless", "")
    _ = answer(bo, comic.id, careless, "hey!", "")
    bo.send(Server.reports.set(comic.id, careless, :spoiler))
    ed.send(Server.reports.set(comic.id, careless, :abuse))

    seen = case_of(ed, comic.id, id, careless)
    expect ed.send(Server.reports.add_chapters(comic.id, seen, ["120"])) fails e
      and e.message == "No issue or volume contains ch. 120."
    expect ed.send(Server.reports.add_chapters(comic.id, seen, [])) fails e and e.kind is :invalid
    ed.send(Server.reports.add_chapters(comic.id, seen, ["12"]))
    expect outline(bo, comic.id, id) == ["start"] and outline(ed, comic.id, id) == ["start"]
    expect outline(ann, comic.id, id) == ["start", ">careless", ">>hey!"]
    expect case_of(ann, comic.id, id, careless).value.reported_for == [:abuse]
  })
}

test "a member can't decide a report, and nor can an editor who hasn't read far enough"
    with scenarios {
  play(() => {
    (comic, (ed, _)) = (add_comic(signed_in("admin")), invited("ed", :editor))
    ann = up_to_date("ann", comic)
    id = begin_talk(ann, comic.id, "late", "9")
    seen = case_of(ann, comic.id, id, id)
    for (member, kind) in [
      (ann, calls.CallErrorKind.forbidden),
      (copy ed, calls.CallErrorKind.not_found),
    ] {
      expect member.send(Server.reports.dismiss(comic.id, seen)) fails e and e.kind == kind
      expect member.send(Server.reports.remove_post(comic.id, seen)) fails e and e.kind == kind
      expect member.send(Server.reports.add_chapters(comic.id, seen, ["1"])) fails e
        and e.kind == kind
    }

    expect ed.send(Server.reports.set(comic.id, id, :abuse)) fails e and e.kind is :not_found
  })
}

test "a report isn't dismissed if the post has been edited since the editor read it"
    with scenarios {
  play(() => {
    (editor, ann) = (signed_in("admin"), joined("ann"))
    comic = add_comic(editor)
    id = begin_talk(ann, comic.id, "mild", "")
    editor.send(Server.reports.set(comic.id, id, :spoiler))
    seen = case_of(editor, comic.id, id, id)
    mild = Revision { title: "mild", body: "mild" }
    _ = ann.send(Server.posts.revise(comic.id, id, Edit.of(mild, Revision {
      ..mild,
      body: "wild",
    })))

    expect editor.send(Server.reports.dismiss(comic.id, seen)) fails e
      and e.message.contains("changed since you saw it")
    editor.send(Server.reports.dismiss(comic.id, case_of(editor, comic.id, id, id)))
    expect case_of(ann, comic.id, id, id).value.reported_for.is_empty()
  })
}

fn expect_barred(member: TestClient, comic: Sample, id: Str) {
  for reason in Reason.all {
    expect member.send(Server.reports.set(comic.id, id, reason)) fails e
      and e.message
        == "Your report was dismissed. You can report this again if its author changes it."
  }
}

test "a dismissed report can't be made again until the post's words change" with scenarios {
  play(() => {
    (comic, (ed, _)) = (add_comic(signed_in("admin")), invited("ed", :editor))
    (ann, bo, cy) = (up_to_date("ann", comic), joined("bo"), joined("cy"))
    for member in [copy ed, copy bo, copy cy] { finish(member, comic.id, comic.books, 1) }
    id = begin_talk(ann, comic.id, "Harbor", "")
    bo.send(Server.reports.set(comic.id, id, :spoiler))
    ed.send(Server.reports.dismiss(comic.id, case_of(ed, comic.id, id, id)))
    expect_barred(bo, comic, id)
    bo.send(Server.reports.set(comic.id, id, none))
    kill()
    start([])
    expect_barred(bo, comic, id)

    was = Revision { title: "Harbor", body: "Harbor" }
    widened = Revision { ..was, gives_away: ["1"] }
    _ = ann.send(Server.posts.revise(comic.id, id, Edit.of(was, widened)))
    expect_barred(bo, comic, id)
    expect case_of(ann, comic.id, id, id).value.reported_for.is_empty()
    cy.send(Server.reports.set(comic.id, id, :spoiler))

    reworded = each(Revision { ..was, body: "the king dies" }, Revision { ..was, title: "King" })
    _ = ann.send(Server.posts.revise(comic.id, id, Edit.of(was, reworded)))
    bo.send(Server.reports.set(comic.id, id, :abuse))
    expect case_of(ann, comic.id, id, id).value.reported_for == [:spoiler, :abuse]
  })
}

test "a search doesn't match a folded post's title or text" with scenarios {
  play(() => {
    (editor, ann, bo, cy) = (signed_in("admin"), joined("ann"), joined("bo"), joined("cy"))
    comic = add_comic(editor)
    opening = posts.Opening { title: "Harbor", body: "the king dies", gives_away: ["nothing"] }
    id = ann.send(Server.posts.begin(comic.id, opening))
    _ = answer(cy, comic.id, id, "Oh no", "")
    bo.send(Server.reports.set(comic.id, id, :spoiler))
    for member in [copy cy, ann, copy editor] {
      expect talk_list(member, comic.id, search: "king dies").is_empty()
      expect talk_list(member, comic.id, search: "harbor").is_empty()
      expect talk_list(member, comic.id, search: "oh no").map(it => it.id) == [copy id]
    }

    editor.send(Server.reports.dismiss(comic.id, case_of(editor, comic.id, id, id)))
    expect talk_list(cy, comic.id, search: "king dies").map(it => it.id) == [id]
  })
}

test "a member can send 30 reports in a day and take any back, and an editor has no limit"
    with scenarios, test_tabs {
  play(() => {
    (comic, (ed, _)) = (add_comic(signed_in("admin")), invited("ed", :editor))
    (ann, bo) = (joined("ann"), joined("bo"))
    ids = List.filled_by(31, at => begin_talk(ann, comic.id, "Post {at}", ""))
    for id in ids[..30] { bo.send(Server.reports.set(comic.id, id, :abuse)) }
    tab = bo.open_tab(post_path(comic.id, ids[30]))
    tab.click("Report")
    tab.click("It's abusive or spam")
    expect tab.screen().contains("You can send up to 30 reports in 24 hours. Try again later.")
    expect case_of(ann, comic.id, ids[30], ids[30]).value.reported_for.is_empty()
    tab.close()

    for id in ids[..30] { bo.send(Server.reports.set(comic.id, id, none)) }
    expect talk_list(ed, comic.id, show: :reported).is_empty()
    for id in ids { ed.send(Server.reports.set(comic.id, id, :spoiler)) }
    _ = answer(bo, comic.id, ids[0], "I can still post", "")

    wait(23h)
    expect bo.send(Server.reports.set(comic.id, ids[30], :abuse)) fails e and e.kind is :invalid
    wait(2h)
    bo.send(Server.reports.set(comic.id, ids[30], :abuse))
  })
}

data Attempt { reason: Reason, is_in_first_comic: Bool, is_then_taken_back: Bool }

test "no mix of reasons, comics, taking back and sending at once gets past 30 reports" (
  pattern: [Attempt; 4],
) with scenarios {
  set_time_limit(120s)
  play(() => {
    (editor, bo) = (signed_in("admin"), joined("bo"))
    comics = [add_comic(editor), add_comic(editor, "Other")]
    ids = comics.map(it => begin_talk(editor, it.id, "Hello", ""))
    accepted = tasks.map_index(pattern.size, at => {
      attempt = pattern[at]
      which = if attempt.is_in_first_comic { 0 } else { 1 }
      (comic, id) = (comics[which].id, ids[which])
      var count = 0
      for _ in 0..9 {
        if bo.post_call(Server.reports.set(comic, id, attempt.reason)).status() == 200 {
          count += 1
        }

        if attempt.is_then_taken_back { bo.send(Server.reports.set(comic, id, none)) }
      }

      count
    })

    expect accepted.sum() == 30
  })
}

// ## Through the page

test "a reader reports a spoiler, which is folded for the others until an editor labels it"
    with scenarios, test_tabs {
  play(() => {
    (comic, bo, cy) = (add_comic(signed_in("admin")), joined("bo"), joined("cy"))
    (ed, _) = invited("ed", :editor)
    ann = up_to_date("ann", comic)
    id = begin_talk(ann, comic.id, "The ship sinks", "")
    address = post_path(comic.id, id)
    reporter = bo.open_tab(address)
    reporter.click("Report")
    reporter.click("It gives away more than it says")
    expect reporter.is_visible("Take back my report") and not reporter.is_visible("Moderate")

    expect ann.open_tab(address).texts(css(".bubble")) == ["The ship sinks"]
    expect not cy.open_tab("/").is_visible("1 reported")

    other = cy.open_tab(address)
    expect not other.screen().contains("sinks") and not other.title().contains("sinks")
    other.click("Show it anyway")
    expect other.texts(css(".subject, .bubble")) == ["The ship sinks", "The ship sinks"]

    finish(ed, comic.id, comic.books, 1)
    editor = ed.open_tab("/")
    expect editor.is_visible("1 reported")
    editor.click("Tidewalker")
    editor.click("Reported 1")
    editor.click("Reported post")
    editor.click("Moderate")
    editor.click("Add chapters to it")
    pick_chapters(editor, "What else it gives away", "4")
    editor.click("Add chapters")
    expect editor.texts(css(".post .needs")) == ["ch. 4"] and not editor.is_visible("Reported")
    wait(5s)
    expect not other.screen().contains("sinks")
  })
}

test "an editor dismisses one report, and removes another's post" with scenarios, test_tabs {
  play(() => {
    (editor, ann, bo) = (signed_in("admin"), joined("ann"), joined("bo"))
    comic = add_comic(editor)
    id = begin_talk(ann, comic.id, "Hello", "")
    spam = answer(bo, comic.id, id, "Buy gold", "")
    ann.send(Server.reports.set(comic.id, spam, :abuse))
    bo.send(Server.reports.set(comic.id, id, :abuse))
    tab = editor.open_tab(post_path(comic.id, id))
    tab.click(in_row("Reported by bo as abuse or spam", "Moderate"))
    tab.click("Dismiss the report")
    expect tab.texts(css(".bubble")) == ["Hello"] and tab.count(css(".fold")) == 1
    tab.click(in_row("bo", "Moderate"))
    tab.click("Remove the post")
    tab.click("Remove it")
    expect outline(bo, comic.id, id) == ["Hello"]
  })
}

test "a member is told that their report was dismissed, until the author changes the post"
    with scenarios, test_tabs {
  play(() => {
    (editor, ann, bo) = (signed_in("admin"), joined("ann"), joined("bo"))
    comic = add_comic(editor)
    id = begin_talk(ann, comic.id, "Hello", "")
    bo.send(Server.reports.set(comic.id, id, :abuse))
    editor.send(Server.reports.dismiss(comic.id, case_of(editor, comic.id, id, id)))
    address = post_path(comic.id, id)
    (tab, other) = (bo.open_tab(address), joined("cy").open_tab(address))
    expect tab.is_visible(reporting.dismissed) and not tab.is_visible("Report")
    expect other.is_visible("Report") and not other.screen().contains("dismissed")

    was = Revision { title: "Hello", body: "Hello" }
    _ = ann.send(Server.posts.revise(comic.id, id, Edit.of(was, Revision { ..was, body: "Bye" })))
    wait(5s)
    expect tab.is_visible("Report") and not tab.is_visible(reporting.dismissed)
  })
}

test "editors and admins see who reported a post, as the menu says, and members don't"
    with scenarios, test_tabs {
  play(() => {
    (admin, (ed, _)) = (signed_in("admin"), invited("ed", :editor))
    (comic, ann, (bo, bo_id), di) =
      (add_comic(admin), joined("ann"), invited("bosun"), joined("di"))
    id = begin_talk(ann, comic.id, "Harbor", "")
    address = post_path(comic.id, id)
    reporter = bo.open_tab(address)
    reporter.click("Report")
    expect reporter.is_visible("Editors and admins will see your name. Other members won't.")
    reporter.click("It gives away more than it says")
    di.send(Server.reports.set(comic.id, id, :abuse))

    editors = [ed.open_tab(address), admin.open_tab(address)]
    for tab in editors {
      expect tab.texts(css(".reporters li")).sorted()
        == ["Reported by bosun as a spoiler", "Reported by di as abuse or spam"]
    }

    for member in [ann, joined("cy"), copy di] {
      tab = member.open_tab(address)
      expect tab.is_visible("Reported") and tab.count(css(".reporters")) == 0
      expect not tab.received_text().contains("bosun") and not tab.received_text().contains(bo_id)
    }

    di.send(Server.reports.set(comic.id, id, none))
    wait(5s)
    expect editors[0].texts(css(".reporters li")) == ["Reported by bosun as a spoiler"]
    editors[0].reload()
    editors[0].click("Moderate")
    editors[0].click("Dismiss the report")
    expect editors[0].count(css(".reporters")) == 0
  })
}
