import tasks
import test_tabs { BrowserTab, css, wait }
import server/saved_state { fake_tx }
import server/scenarios { TestClient, kill, start }
import ./account { joined, signed_in }
import ./boards { add_comic, Sample }
import ./conversations
import ./main { play }
import ./reading { catch_up, finish, untick }
import ./talk { talk_list }

// Starts a conversation whose title and text are both `title`, and returns its id.
pub fn begin_talk(member: TestClient, comic: Int, title: Title, gives_away: Str) -> Text {
  picked: Text = if gives_away.is_empty() { notation.nothing } else { gives_away }
  member.send(Server.posts.begin(comic, Opening { title, body: title, gives_away: [picked] }))
}

pub fn answer(member: TestClient, comic: Int, parent: Str, body: Body, gives_away: Str) -> Text {
  member.send(Server.posts.reply(comic, parent, Reply { body, gives_away: [gives_away] }))
}

// Types in a chapter field, and presses Enter.
pub fn pick_chapters(tab: BrowserTab, field: Str, typed: Str) {
  tab.type(field, typed)
  tab.press_in(field, "enter")
}

// These two call an export with no server, and then make its change as the server would.
pub fn begin_directly(edit db: State, edit tx: Tx, comic: Int, post: Opening) -> Text {
  user = backend.fake_user(tx.user_id)
  begin(user, comic, post).value.save(user, edit db, edit tx)
}

pub fn reply_directly(edit db: State, edit tx: Tx, comic: Int, parent: Text, post: Reply) -> Text {
  user = backend.fake_user(tx.user_id)
  reply(user, comic, parent, post).value.save(user, edit db, edit tx)
}

// This doesn't call `Target.path`, so that the scenes notice if that changes.
pub fn post_path(comic: Int, id: Str) -> Text { "/comics/{comic}/talk/{id}" }

// Returns a member who has finished all of the comic.
pub fn up_to_date(name: Str, comic: Sample) -> TestClient {
  member = joined(name)
  catch_up(member, comic.id, comic.magazine, 13)
  member
}

// Returns what the member is shown of a conversation, with a ">" for each level of reply.
pub fn outline(member: TestClient, comic: Int, id: Str) -> List<Text> {
  shown = member.send(Server.conversations.get(comic, id))
  shown.map(post => "{">".repeat(post.depth)}{post.words?.body else "(deleted)"}")
}

test "a reply is hidden with its parent, whatever it declares itself" with scenarios, test_tabs {
  play(() => {
    comic = add_comic(signed_in("admin"))
    (ann, bo) = (up_to_date("ann", comic), joined("bo"))
    id = begin_talk(ann, comic.id, "start", "2")
    side = answer(ann, comic.id, id, "side story", "S1")
    _ = answer(ann, comic.id, id, "early", "3")
    _ = answer(ann, comic.id, answer(ann, comic.id, side, "yes", ""), "quite", "1")

    // The translation gets further than the books do, but skips the side story.
    catch_up(bo, comic.id, comic.english, 2)
    expect outline(bo, comic.id, id) == ["start", ">early"]
    finish(bo, comic.id, comic.books, 2)
    expect outline(bo, comic.id, id) == ["start", ">side story", ">>yes", ">>>quite", ">early"]
    expect bo.open_tab(post_path(comic.id, id)).texts(css(".post .needs"))
      == ["ch. 2", "ch. 2 + side story 1", "ch. 1–2 + side story 1", "ch. 2–3"]
  })
}

test "a post needs all of its chapters, even for an admin or its author" with scenarios {
  play(() => {
    admin = signed_in("admin")
    comic = add_comic(admin)
    ann = up_to_date("ann", comic)
    id = begin_talk(ann, comic.id, "the twist", "4-5")
    finish(admin, comic.id, comic.books, 1)
    untick(ann, comic.id, comic.magazine, 4)
    for member in [copy admin, ann] {
      expect outline(member, comic.id, id) fails e and e.kind is :not_found
      expect answer(member, comic.id, id, "what?", "") fails e and e.kind is :not_found
    }

    finish(admin, comic.id, comic.magazine, 5)
    expect outline(admin, comic.id, id) == ["the twist"]
  })
}

test "reading one comic doesn't open another's posts" with scenarios {
  play(() => {
    editor = signed_in("admin")
    (comic, other) = (add_comic(editor), add_comic(editor, "Other"))
    id = begin_talk(up_to_date("ann", comic), comic.id, "the twist", "5")
    bo = up_to_date("bo", other)
    expect outline(bo, other.id, id) fails e and e.kind is :not_found
    expect answer(bo, other.id, id, "what?", "") fails e and e.kind is :not_found
  })
}

test "nobody writes about chapters that they haven't finished" with scenarios {
  play(() => {
    (comic, ann) = (add_comic(signed_in("admin")), joined("ann"))
    finish(ann, comic.id, comic.books, 1)
    expect begin_talk(ann, comic.id, "rumors", "3-6") fails e
      and e.message == "You haven't finished ch. 5–6. Tick that on your shelf before you post."
  })
}

test "a conversation that declares only a comma isn't taken to be free of spoilers" with scenarios {
  play(() => {
    (comic, ann) = (add_comic(signed_in("admin")), joined("ann"))
    expect begin_talk(ann, comic.id, "The king dies", ",") fails e
      and e.message == "Say which chapters this gives away, or pick “Nothing”."
  })
}

test "a reply is saved once, even if it's sent again after the server is killed" with scenarios {
  play(() => {
    (comic, ann) = (add_comic(signed_in("admin")), joined("ann"))
    id = begin_talk(ann, comic.id, "hello", "")
    same_call = ann.with_header("idempotency-key", "k1")
    first = answer(same_call, comic.id, id, "again", "")
    kill()
    start([])
    expect answer(same_call, comic.id, id, "again", "") == first
    expect outline(ann, comic.id, id) == ["hello", ">again"]
  })
}

test "only its author can edit or delete a post" with scenarios {
  play(() => {
    admin = signed_in("admin")
    (comic, ann) = (add_comic(admin), joined("ann"))
    id = begin_talk(ann, comic.id, "mine", "")
    change = Edit.of(Revision { title: "mine", body: "mine" }, Revision { title: "x", body: "x" })
    for other in [joined("bo"), admin] {
      expect other.send(Server.posts.revise(comic.id, id, change)) fails e
        and e.message == "Only its author can edit a post."
      expect other.send(Server.posts.delete(id)) fails e
        and e.message == "That isn't one of your posts."
    }
  })
}

test "an edit can't drop the title, add unread chapters or undo a later edit" with scenarios {
  play(() => {
    (comic, ann) = (add_comic(signed_in("admin")), joined("ann"))
    id = begin_talk(ann, comic.id, "one", "")
    first = Revision { title: "one", body: "one" }
    second = Revision { ..first, body: "two" }
    for refused in [Revision { ..second, title: none }, Revision { ..second, gives_away: ["9"] }] {
      expect ann.send(Server.posts.revise(comic.id, id, Edit.of(first, refused))) fails e
        and e.kind is :invalid
    }

    _ = ann.send(Server.posts.revise(comic.id, id, Edit.of(first, second)))
    late = Edit.of(first, Revision { ..first, body: "three" })
    expect ann.send(Server.posts.revise(comic.id, id, late)) fails _
    expect outline(ann, comic.id, id) == ["two"]
  })
}

test "a deleted post still hides its replies, and leaves no trace of hidden ones" with scenarios {
  play(() => {
    (comic, bo) = (add_comic(signed_in("admin")), joined("bo"))
    ann = up_to_date("ann", comic)
    id = begin_talk(ann, comic.id, "start", "")
    (safe, late) = (answer(ann, comic.id, id, "safe", ""), answer(ann, comic.id, id, "late", "9"))
    _ = (
      answer(ann, comic.id, safe, "under safe", "9"),
      answer(ann, comic.id, late, "under late", ""),
    )
    for doomed in [copy safe, late] { ann.send(Server.posts.delete(doomed)) }
    expect outline(ann, comic.id, id)
      == ["start", ">(deleted)", ">>under safe", ">(deleted)", ">>under late"]
    expect outline(bo, comic.id, id) == ["start"]
    expect answer(bo, comic.id, safe, "hello?", "") fails e
      and e.message == "That post has been deleted."

    ann.send(Server.posts.delete(id))
    listed = talk_list(ann, comic.id)
    expect listed.map(it => (it.title, it.reply_count)) == [("Deleted post", 2)]
    expect talk_list(bo, comic.id).is_empty()
    expect outline(bo, comic.id, id) fails e and e.kind is :not_found
  })
}

test "replies that race with an edit are all hidden by the chapters that it adds" with scenarios {
  play(() => {
    comic = add_comic(signed_in("admin"))
    (ann, others) = (up_to_date("ann", comic), [joined("bo"), joined("cy")])
    id = begin_talk(ann, comic.id, "start", "")
    parent = answer(ann, comic.id, id, "mild", "")
    mild = Revision { title: none, body: "mild" }
    change = Edit.of(mild, Revision { ..mild, body: "wild", gives_away: ["12"] })
    simulate(only: [], () => {
      (_, saved) = tasks.all(
        () => ann.send(Server.posts.revise(comic.id, parent, change)),
        () => tasks.map_index(2, i => {
          others[i].post_call(Server.posts.reply(comic.id, parent, Reply { body: "me too" }))
            .status()
        }),
      )

      expect saved.all(status => status == 200 or status == 404)
      expect outline(ann, comic.id, id).count(it => it == ">>me too")
        == saved.count(it => it == 200)
      for other in others { expect outline(other, comic.id, id) == ["start"] }
    })
  })
}

test "a member can write 500 posts in a day, and then only has to wait to post"
    with scenarios, test_tabs {
  set_time_limit(120s)
  play(() => {
    (comic, ann) = (add_comic(signed_in("admin")), joined("ann"))
    id = begin_talk(ann, comic.id, "first", "")
    for _ in 1..500 { _ = begin_talk(ann, comic.id, "more", "") }
    expect answer(ann, comic.id, id, "too many", "") fails e
      and e.message == "You can write up to 500 posts in 24 hours. Try again later."

    _ = answer(joined("bo"), comic.id, id, "slow down", "")
    finish(ann, comic.id, comic.books, 1)
    first = Revision { title: "first", body: "first" }
    _ = ann.send(Server.posts.revise(comic.id, id, Edit.of(first, Revision {
      ..first,
      body: "1st",
    })))

    wait(25h)
    _ = answer(ann, comic.id, id, "sorry", "")
    expect outline(ann, comic.id, id) == ["1st", ">slow down", ">sorry"]
  })
}

data Attempt { is_reply: Bool, is_in_first_comic: Bool, is_then_deleted: Bool }

test "no mix of conversations, replies, comics and deletions saves more than 500 posts" (
  pattern: [Attempt; 4],
) {
  set_time_limit(120s)
  var db = state.empty_state()
  var ann = fake_tx("ann", Moment.epoch()), bo = fake_tx("bo", Moment.epoch())
  opening = Opening { title: "Hi", body: "Hi", gives_away: [notation.nothing] }
  var parents = List<Text>()
  for comic in 0..2 {
    db.comics.put(comic, state.Comic { title: "Comic", blurb: "", color: :red })
    parents.push(begin_directly(edit db, edit bo, comic, opening))
  }

  var saved = 0
  for at in 0..510 {
    attempt = pattern[at % pattern.size]
    comic = if attempt.is_in_first_comic { 0 } else { 1 }
    id = (if attempt.is_reply {
      reply_directly(edit db, edit ann, comic, parents[comic], Reply { body: "Hi" })
    } else {
      begin_directly(edit db, edit ann, comic, opening)
    }) catch _ {
      continue
    }

    saved += 1
    if attempt.is_then_deleted { delete(edit db, edit ann, id) }
  }

  expect saved == 500
}
