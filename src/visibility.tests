// Each scene here is played twice, with a secret and without it. The test fails if any route then
// sends an outsider something different, whether that's a count, an order, an id or a refusal.
import calls { Edit, Seen }
import server/scenarios { Reply, TestClient, anonymous }
import server/two_worlds
import ../share/notation { ch }
import ../share/placing { Section }
import ./account { joined, signed_in }
import ./boards { add_comic, Sample }
import ./catalog { releases_in }
import ./conversations
import ./links
import ./main { play }
import ./people { invited }
import ./posts { answer, begin_talk, Opening, post_path, Revision, up_to_date }
import ./reading { catch_up, ReleaseId, untick }
import ./reports { Case, case_of }
import ./sections

// Finishing a post's chapters is meant to reveal it.
const ticking: [Str] = ["POST /_calls/reading/set_ticked", "POST /_calls/reading/tick_all"]

test "nothing gives away a hidden post, even to an admin" with scenarios {
  set_time_limit(15m)
  two_worlds.run(play, except: ticking, worlds => {
    (admin, bo) = (signed_in("admin"), joined("bo"))
    comic = add_comic(admin)
    ann = up_to_date("ann", comic)
    for member in [copy admin, copy bo] { catch_up(member, comic.id, comic.english, 2) }
    open = begin_talk(bo, comic.id, "Harbor", "2")
    doomed = answer(ann, comic.id, open, "Oops", "")
    (cat, dog) =
      (answer(ann, comic.id, open, "Cat", "S1"), answer(ann, comic.id, open, "Dog", "S1"))
    _ = begin_talk(bo, comic.id, "Newer", "7")

    made = worlds.secretly(owner: ann, outsiders: [copy bo, copy admin, anonymous()], () => {
      _ = answer(ann, comic.id, cat, "This one only inherits", "")
      _ = answer(ann, comic.id, doomed, "This one's parent will be deleted", "12")
      ann.send(Server.posts.delete(dog))
      ann.send(Server.reports.set(comic.id, cat, :spoiler))
      opening = Opening { title: "King", body: "The king dies", gives_away: ["12"] }
      ann.post_call(Server.posts.begin(comic.id, opening))
    })

    ann.send(Server.posts.delete(doomed))
    _ = answer(ann, comic.id, open, links_to(comic, [copy doomed, copy cat, copy dog]), "")
    for target in [made.body.replace("\"", ""), dog] {
      for outsider in [copy bo, copy admin] { try_every_write(outsider, comic, open, target) }
    }
  })
}

// Bo's own reply is hidden from him too, and he's told that much. He mustn't learn what goes on
// above it or under it.
test "nothing gives away that a hidden post was edited, reported or moderated" with scenarios {
  set_time_limit(15m)
  two_worlds.run(play, except: ticking, worlds => {
    (admin, (ed, _)) = (signed_in("admin"), invited("ed", :editor))
    comic = add_comic(admin)
    (ann, bo) = (up_to_date("ann", comic), joined("bo"))
    catch_up(ed, comic.id, comic.magazine, 13)
    catch_up(admin, comic.id, comic.books, 1)
    catch_up(bo, comic.id, comic.books, 2)
    open = begin_talk(bo, comic.id, "Harbor", "2")
    (cat, dog) = (answer(ann, comic.id, open, "Cat", "6"), answer(ann, comic.id, open, "Dog", "7"))
    own = answer(bo, comic.id, cat, "Me too", "")
    finale = begin_talk(ann, comic.id, "Finale", "12")
    _ = begin_talk(bo, comic.id, "Newer", "3")
    _ = answer(
      ann,
      comic.id,
      open,
      links_to(comic, [copy cat, copy dog, copy own, copy finale]),
      "",
    )
    untick(bo, comic.id, comic.books, 2)

    _ = worlds.secretly(owner: ann, outsiders: [copy bo, copy admin, anonymous()], () => {
      was = Revision { title: none, body: "Cat" }
      change = Edit.of(was, Revision { ..was, body: "The cat is the king", gives_away: ["9"] })
      _ = ann.send(Server.posts.revise(comic.id, cat, change))
      _ = answer(ann, comic.id, own, "This answers Bo", "")
      for id in [copy cat, copy dog, copy own] {
        ann.send(Server.reports.set(comic.id, id, :spoiler))
      }

      ed.send(Server.reports.add_chapters(comic.id, case_of(ed, comic.id, open, cat), ["11"]))
      ed.send(Server.reports.dismiss(comic.id, case_of(ed, comic.id, open, own)))
      ed.send(Server.reports.remove_post(comic.id, case_of(ed, comic.id, open, dog)))
      ann.send(Server.conversations.mark_read(comic.id, open, [copy open, copy own]))
      ann.send(Server.sections.mark_read(comic.id, comic.books, :release(1)))

      title = Revision { title: "Finale", body: "Finale" }
      ann.post_call(Server.posts.revise(comic.id, finale, Edit.of(title, Revision {
        ..title,
        title: "King",
      })))
    })

    for target in [cat, dog, finale, own] {
      for outsider in [copy bo, copy admin] { try_every_write(outsider, comic, open, target) }
    }
  })
}

test "nobody can tell what I've ticked" with scenarios {
  set_time_limit(15m)
  two_worlds.run(play, worlds => {
    (admin, ann, bo) = (signed_in("admin"), joined("ann"), joined("bo"))
    comic = add_comic(admin)
    open = begin_talk(ann, comic.id, "Hello", "")
    volume = ReleaseId { comic: comic.id, edition: comic.books, number: 1 }
    _ = worlds.secretly(
      owner: ann,
      outsiders: [copy bo, copy admin],
      () => ann.post_call(Server.reading.set_ticked(volume, ch("1-4"))),
    )
    admin.send(Server.reports.dismiss(comic.id, case_of(admin, comic.id, open, open)))
    other = begin_talk(ann, comic.id, "Other", "")
    admin.send(Server.reports.remove_post(comic.id, case_of(admin, comic.id, other, other)))
    third = begin_talk(ann, comic.id, "Third", "")
    admin.send(Server.reports.add_chapters(comic.id, case_of(admin, comic.id, third, third), ["2"]))
    for outsider in [bo, admin] { try_every_write(outsider, comic, open, open) }
  })
}

test "only editors can tell who reported a post, or whose report was dismissed" with scenarios {
  set_time_limit(15m)
  two_worlds.run(play, worlds => {
    (admin, ann, bo, cy, di) =
      (signed_in("admin"), joined("ann"), joined("bo"), joined("cy"), joined("di"))
    comic = add_comic(admin)
    (open, settled) =
      (begin_talk(ann, comic.id, "Harbor", ""), begin_talk(ann, comic.id, "Flood", ""))
    _ = worlds.secretly_either(
      owner: admin,
      outsiders: [copy ann, copy cy],
      () => report_both(bo, comic, open, settled),
      () => report_both(di, comic, open, settled),
    )
    admin.send(Server.reports.dismiss(comic.id, case_of(admin, comic.id, settled, settled)))
    for outsider in [cy, ann] { try_every_write(outsider, comic, settled, settled) }
  })
}

fn report_both(member: TestClient, comic: Sample, first: Str, second: Str) -> Reply {
  member.send(Server.reports.set(comic.id, first, :spoiler))
  member.post_call(Server.reports.set(comic.id, second, :abuse))
}

fn links_to(comic: Sample, ids: [Text]) -> Text {
  ids.map(id => "https://page.test{post_path(comic.id, id)}").join(" ")
}

// These writes have inputs that must agree with each other, so the test can't make them up.
fn try_every_write(member: TestClient, comic: Sample, open: Str, target: Str) {
  words = conversations.Words { title: none, body: "Cat", is_edited: false }
  seen = Seen.of(Case { id: target, words, reported_for: [] })
  change = Edit.of(Revision { title: none, body: "Cat" }, Revision { title: none, body: "Dog" })
  opening = Opening { title: "Mine", body: "Mine", gives_away: ["nothing"] }
  _ = member.post_call(Server.posts.begin(comic.id, opening))
  _ = member.post_call(Server.posts.reply(comic.id, target, posts.Reply { body: "What?" }))
  _ = member.post_call(Server.posts.revise(comic.id, target, change))
  _ = member.post_call(Server.posts.delete(target))
  _ = member.post_call(Server.conversations.mark_read(comic.id, open, [target]))
  for id in [open, target] {
    _ = member.post_call(Server.links.in_conversation(comic.id, id))
  }

  for section in [Section.no_spoilers, :release(2), :not_in_edition] {
    _ = member.post_call(Server.sections.get(comic.id, comic.books, section))
    _ = member.post_call(Server.sections.mark_read(comic.id, comic.books, section))
  }

  _ = member.post_call(Server.reports.set(comic.id, target, :abuse))
  _ = member.post_call(Server.reports.dismiss(comic.id, seen))
  _ = member.post_call(Server.reports.add_chapters(comic.id, seen, ["3"]))
  _ = member.post_call(Server.reports.remove_post(comic.id, seen))
  correction = Edit<Text>.of("1–4", "1-3")
  _ = member.post_call(Server.catalog.correct_release(comic.id, comic.books, 1, correction))

  // This has chapter 12, which a hidden post may be the only one to give away.
  issue = Seen.of(releases_in(member, comic.id, comic.magazine).filter(it => it.number == 12))
  _ = member.post_call(Server.catalog.remove_releases(comic.id, comic.magazine, issue))
  _ = member.post_call(Server.catalog.add_releases(comic.id, comic.magazine, 12, "12", none))
}
