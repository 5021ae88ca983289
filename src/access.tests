import calls { Edit }
import server/access_test { Customer }
import server/scenarios { TestClient, anonymous }
import server/two_worlds
import ./account { joined, signed_in }
import ./boards { add_comic }
import ./main { play }
import ./people { invited }
import ./posts { answer, begin_talk, Revision }
import ./reading { finish, untick }
import ./reports { case_of }

// This fails if a user can see or change what's another's, or use what's only for editors or
// admins. It finds each export by itself. What's meant to be shared is listed here.
test "each route keeps users apart" with scenarios {
  set_time_limit(5m)
  access_test.run(play, set_up_users, [
    :shared("/_calls/account/join"),
    :shared("/_calls/reset/*"),
    :shared("/_calls/library/list"),
    :shared("/_calls/catalog/of_comic"),

    // The catalog is common to all, so anyone may name a comic or an edition.
    :shared_input("/*", "comic"),
    :shared_input("/_calls/reading/*", "edition"),

    // Members share the talk that they've both read far enough for.
    :shared("/_calls/conversations/*"),
    :shared("/_calls/links/*"),
    :shared("/_calls/talk/*"),
    :shared("/_calls/sections/*"),
    :shared("/_calls/unlocked/*"),
    :shared("/_calls/posts/begin"),
    :shared("/_calls/posts/reply"),
    :shared("/_calls/reports/set"),
  ])
}

// The test above lets a `:shared` route send anything. This one plays a scene twice, changing only
// a secret, and fails if any route then sends an outsider something different.
test "only admins can tell what a member's email address is" with scenarios {
  set_time_limit(5m)
  two_worlds.run(play, worlds => {
    (admin, (bo, _)) = (signed_in("admin"), invited("bo"))
    _ = worlds.secretly_either(
      owner: admin,
      outsiders: [bo, anonymous()],
      () => admin.post_call(Server.people.invite("Ann", "ann@example.com", :member)),
      () => admin.post_call(Server.people.invite("Ann", "amy@example.com", :member)),
    )
  })
}

// What a member may use is listed after `except`, so that a route that's added later is refused
// too.
const only_for_editors = """
  /_calls/comics/* /_calls/catalog/* /_calls/reports/*
  except /_calls/reports/set /_calls/catalog/of_comic
  """

// This is called for each of two users, on one server. If the test can't make an export work, it
// prints a line to add here, and a release waits for that.
fn set_up_users(name: Str) -> Customer {
  (user, signed_out, admin) = (joined(name), joined("old-{name}"), signed_in("admin"))
  expect signed_out.post("/_calls/sign_out", "").status() == 204
  ((editor, _), (leaver, leaver_id)) =
    (invited("editor-{name}", :editor), invited("left-{name}", :admin))
  use_the_board(name, user, editor)
  Customer {
    people: [copy user],
    staff: [copy admin, copy editor],
    staff_only: [
      "/_calls/people/*",
      "/_calls/comics/add",
      "/_calls/comics/update",
      "/_calls/catalog/add_edition",
      "/_calls/catalog/update_edition",
      "/_calls/catalog/remove_edition",
      "/_calls/catalog/add_releases",
      "/_calls/catalog/correct_release",
      "/_calls/catalog/remove_releases",
      "/_calls/reports/dismiss",
      "/_calls/reports/add_chapters",
      "/_calls/reports/remove_post",
    ],
    refused: [
      (signed_out, "/_calls/account/my_name"),
      (user, only_for_editors),
      (editor, "/_calls/people/*"),
    ],
    leavers: [(leaver, admin.new_call(Server.people.set_disabled(leaver_id, true)))],
  }
}

// Sends the calls whose arguments the test couldn't make up.
fn use_the_board(name: Str, user: TestClient, editor: TestClient) {
  comic = add_comic(editor, "Tales of {name}")
  for member in [copy user, copy editor] { finish(member, comic.id, comic.books, 1) }
  id = begin_talk(user, comic.id, "By {name}", "1")
  reply = answer(user, comic.id, id, "From {name}", "")
  first = Revision { title: "By {name}", body: "By {name}" }
  change = Edit.of(first, Revision { ..first, body: "Edited by {name}" })
  _ = user.send(Server.posts.revise(comic.id, id, change))

  editor.send(Server.reports.set(comic.id, id, :spoiler))
  editor.send(Server.reports.dismiss(comic.id, case_of(editor, comic.id, id, id)))
  editor.send(Server.reports.add_chapters(comic.id, case_of(editor, comic.id, id, id), ["2"]))
  editor.send(Server.reports.remove_post(comic.id, case_of(editor, comic.id, id, reply)))

  finish(user, comic.id, comic.english, 2)
  _ = begin_talk(user, comic.id, "Hidden from {name}", "9")
  untick(user, comic.id, comic.english, 2)
}
