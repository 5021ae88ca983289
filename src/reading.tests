import calls { Edit, Seen }
import tasks
import test_tabs { css, wait }
import server/scenarios { TestClient, kill, start }
import ../share/chapters
import ../share/notation { ch }
import ./account { joined, signed_in }
import ./boards { add_comic, Board, Sample }
import ./catalog { correct_volume, releases_in }
import ./main { play }
import ./posts { begin_talk, outline, up_to_date }

// Ticks a release, as it's listed now.
pub fn finish(member: TestClient, comic: Int, edition: Int, number: Int) {
  listed = releases_in(member, comic, edition)
  release = listed.first_where(it => it.number == number) else panic("it's listed")
  id = ReleaseId { comic, edition, number }
  member.send(Server.reading.set_ticked(id, release.chapters))
}

// Ticks the first `count` releases of an edition.
pub fn catch_up(member: TestClient, comic: Int, edition: Int, count: Int) {
  listed = releases_in(member, comic, edition)
  member.send(Server.reading.tick_all(comic, edition, listed[..count]))
}

pub fn untick(member: TestClient, comic: Int, edition: Int, number: Int) {
  member.send(Server.reading.set_ticked(ReleaseId { comic, edition, number }, none))
}

fn progress_of(member: TestClient, comic: Sample) -> Progress {
  member.send(Server.reading.progress(comic.id))
}

test "chapters add up across editions, for one reader and one comic, through a restart"
    with scenarios {
  play(() => {
    (editor, ann, bo) = (signed_in("admin"), joined("ann"), joined("bo"))
    (comic, other) = (add_comic(editor), add_comic(editor, "Other"))
    finish(ann, comic.id, comic.books, 1)
    finish(ann, comic.id, comic.english, 2)
    finish(ann, comic.id, comic.magazine, 4)
    kill()
    start([])
    expect progress_of(ann, comic).finished == ch("1-4, 6-10")
    expect progress_of(ann, other).finished.is_empty()
      and progress_of(bo, comic).finished.is_empty()

    // Chapter 4 stays, since she read it in the magazine too.
    untick(ann, comic.id, comic.books, 1)
    expect progress_of(ann, comic).finished == ch("4, 6-10")
  })
}

test "a correction takes a chapter away at once, but only the reader can add one" with scenarios {
  play(() => {
    (comic, ann) = (add_comic(signed_in("admin")), joined("ann"))
    finish(ann, comic.id, comic.books, 1)
    correct_volume(comic, 1, "1–4", "2-40")
    expect progress_of(ann, comic).finished == ch("2-4")
    expect progress_of(ann, comic).ticked.map(it => it.unconfirmed) == [ch("5-40")]
    finish(ann, comic.id, comic.books, 1)
    expect progress_of(ann, comic).finished == ch("2-40")
  })
}

test "a tick counts only for chapters that were both shown and listed" with scenarios {
  play(() => {
    (comic, ann) = (add_comic(signed_in("admin")), joined("ann"))
    id = ReleaseId { comic: comic.id, edition: comic.books, number: 1 }
    ann.send(Server.reading.set_ticked(id, ch("3-99")))
    correct_volume(comic, 1, "1–4", "1-6")
    expect progress_of(ann, comic).finished == ch("3-4")
  })
}

test "a removed release stops counting, and counts again when it's put back" with scenarios {
  play(() => {
    (editor, ann) = (signed_in("admin"), joined("ann"))
    comic = add_comic(editor)
    catch_up(ann, comic.id, comic.books, 2)
    listed = releases_in(editor, comic.id, comic.books)
    editor.send(Server.catalog.remove_releases(comic.id, comic.books, Seen.of([copy listed[1]])))
    expect progress_of(ann, comic).finished == ch("1-4")
    expect progress_of(ann, comic).last?.release.name == "Volume 1"
    expect ann.send(Server.reading.tick_all(comic.id, comic.books, listed)) fails e
      and e.message == "An editor has removed that issue or volume."
    editor.send(Server.catalog.add_releases(comic.id, comic.books, 2, "5-9", none))
    expect progress_of(ann, comic).finished == ch("1-8")
  })
}

// Returns the chapters that the member has finished, and those that their shelf asks about.
fn standing(member: TestClient, comic: Sample) -> (Chapters, Chapters) {
  now = progress_of(member, comic)
  (now.finished, chapters.joined(now.ticked.flat_map(it => it.unconfirmed.spans)))
}

test "a tick that was made during a typo doesn't count for a chapter that's listed again"
    with scenarios {
  play(() => {
    (comic, bo) = (add_comic(signed_in("admin")), joined("bo"))
    id = begin_talk(up_to_date("ann", comic), comic.id, "the twist", "9")
    correct_volume(comic, 1, "1–4", "1-80")
    finish(bo, comic.id, comic.books, 1)
    correct_volume(comic, 1, "1–80", "1-8")
    correct_volume(comic, 1, "1–8", "1-9")
    for _ in 0..2 {
      expect standing(bo, comic) == (ch("1-8"), ch("9"))
      expect outline(bo, comic.id, id) fails e and e.kind is :not_found
      kill()
      start([])
    }

    finish(bo, comic.id, comic.books, 1)
    expect standing(bo, comic) == (ch("1-9"), ch("")) and outline(bo, comic.id, id) == ["the twist"]
  })
}

// Has the admin remove Volume 1 of the collected books, and add it again with these chapters.
fn replace_first_volume(comic: Sample, contents: Text) {
  editor = signed_in("admin")
  seen = Seen.of(releases_in(editor, comic.id, comic.books).filter(it => it.number == 1))
  editor.send(Server.catalog.remove_releases(comic.id, comic.books, seen))
  editor.send(Server.catalog.add_releases(comic.id, comic.books, 1, contents, none))
}

test "a release that's put back only restores the chapters that counted when it was removed"
    with scenarios {
  play(() => {
    (comic, bo) = (add_comic(signed_in("admin")), joined("bo"))
    correct_volume(comic, 1, "1–4", "1-9")
    finish(bo, comic.id, comic.books, 1)
    replace_first_volume(comic, "1-9")
    expect standing(bo, comic) == (ch("1-9"), ch(""))
    replace_first_volume(comic, "1-8")
    replace_first_volume(comic, "1-9")
    expect standing(bo, comic) == (ch("1-8"), ch("9"))
  })
}

test "a tick from an out-of-date screen takes no chapter back" with scenarios {
  play(() => {
    (comic, bo) = (add_comic(signed_in("admin")), joined("bo"))
    correct_volume(comic, 1, "1–4", "1-8")
    correct_volume(comic, 2, "5–8, S1", "10-16")
    finish(bo, comic.id, comic.books, 1)
    correct_volume(comic, 1, "1–8", "1-9")
    finish(bo, comic.id, comic.books, 1)
    finish(bo, comic.id, comic.books, 2)
    id = ReleaseId { comic: comic.id, edition: comic.books, number: 1 }
    bo.send(Server.reading.set_ticked(id, ch("1-8")))
    expect standing(bo, comic) == (ch("1-16"), ch(""))
    expect progress_of(bo, comic).last?.release.name == "Volume 2"
  })
}

test "the last release is the one that was ticked last, and the next skips ticked ones"
    with scenarios {
  play(() => {
    (comic, ann) = (add_comic(signed_in("admin")), joined("ann"))
    finish(ann, comic.id, comic.english, 2)
    expect progress_of(ann, comic).next is none
    finish(ann, comic.id, comic.magazine, 4)
    catch_up(ann, comic.id, comic.magazine, 3)
    finish(ann, comic.id, comic.english, 2)
    now = progress_of(ann, comic)
    expect now.last?.release.name == "Issue 3" and now.next?.release.name == "Issue 5"
  })
}

test "ticking a release again only makes it the last if that confirms an added chapter"
    with scenarios {
  play(() => {
    (comic, ann) = (add_comic(signed_in("admin")), joined("ann"))
    catch_up(ann, comic.id, comic.books, 2)
    correct_volume(comic, 1, "1–4", "1-3")
    finish(ann, comic.id, comic.books, 1)
    expect progress_of(ann, comic).last?.release.name == "Volume 2"

    correct_volume(comic, 1, "1–3", "1-3, 9")
    finish(ann, comic.id, comic.books, 1)
    expect progress_of(ann, comic).last?.release.name == "Volume 1"
  })
}

test "a tick that races with a correction never finishes the added chapters" with scenarios {
  play(() => {
    (comic, ann) = (add_comic(signed_in("admin")), joined("ann"))
    shown = releases_in(ann, comic.id, comic.books)[..1]
    simulate(only: [], () => {
      _ = tasks.all(
        () => ann.send(Server.reading.tick_all(comic.id, comic.books, shown)),
        () => correct_volume(comic, 1, "1–4", "1-40"),
        () => finish(ann, comic.id, comic.magazine, 9),
      )

      expect progress_of(ann, comic).finished == ch("1-4, 9")
    })
  })
}

// ## Through the page

test "the shelf ticks volumes, and maps the chapters that they add up to"
    with scenarios, test_tabs {
  play(() => {
    comic = add_comic(signed_in("admin"))
    tab = joined("ann").open_tab("/comics/{comic.id}/shelf")
    expect tab.is_visible("0 of 13 chapters")
    tab.click("English")
    tab.click("Volume 1")
    tab.click("Comet Books")
    expect tab.texts(css(".shelf small"))
      == ["Read elsewhere", "New to you: ch. 6–8 + side story 1"]
    tab.click("Volume 2")
    expect tab.is_visible("9 of 13 chapters") and tab.is_visible("ch. 1–8 + side story 1")
    tab.click("English")
    tab.click("Volume 1")
    expect tab.texts(css(".chapter-map .done")) == ["5", "6", "7", "8", "S1"]
    tab.hover(css(".chapter-map .side-story"))
    wait(1s)
    expect tab.texts(css("[role=tooltip]")) == ["side story 1"]
  })
}

test "a reader catches up in one go, and can take that back" with scenarios, test_tabs {
  play(() => {
    comic = add_comic(signed_in("admin"))
    tab = joined("ann").open_tab("/comics/{comic.id}/shelf")
    tab.click("Issue 2")
    tab.click("Tick all up to Issue 6")
    tab.click("Tick all 5")
    expect tab.is_visible("ch. 1–6") and tab.is_checked("Issue 6") and not tab.is_checked("Issue 7")
    tab.click("Untick all")
    tab.click("Untick")
    expect tab.is_visible("0 of 13 chapters")
  })
}

test "a long run opens where the reader left off, though they began it in another edition"
    with scenarios, test_tabs {
  play(() => {
    (editor, ann) = (signed_in("admin"), joined("ann"))
    comic = add_comic(editor)
    editor.send(Server.catalog.add_releases(comic.id, comic.magazine, 14, "13-99", 1))
    catch_up(ann, comic.id, comic.books, 2)
    run = releases_in(ann, comic.id, comic.magazine)[8..48]
    ann.send(Server.reading.tick_all(comic.id, comic.magazine, run))
    names = ann.open_tab("/comics/{comic.id}/shelf").texts(css(".shelf strong"))
    expect names.first() == "Issue 49" and names.last() == "Issue 96"
  })
}

test "the shelf asks about a chapter that an editor has added" with scenarios, test_tabs {
  play(() => {
    (comic, ann) = (add_comic(signed_in("admin")), joined("ann"))
    finish(ann, comic.id, comic.books, 1)
    tab = ann.open_tab("/comics/{comic.id}/shelf")
    correct_volume(comic, 1, "1–4", "1-4, S2")
    wait(5s)
    expect tab.is_checked("Volume 1") and tab.is_visible("4 of 14 chapters")
    tab.click("I've read side story 2")
    expect tab.is_visible("5 of 14 chapters") and tab.count(css(".correction")) == 0
  })
}

test "“Your reading” says what's next, and follows a correction with no reload"
    with scenarios, test_tabs {
  play(() => {
    Board { comic, books, ed, bo, .. } = Board.with_translation()
    tab = bo.open_tab("/comics/{comic}")
    expect tab.texts(css("aside .tally strong")) == ["4 of 9 chapters"]
    expect tab.texts(css("aside .next-up")) == ["Next in Books Volume 2, ch. 5–8 + side story 1"]
    expect tab.bounding_box(css(".next-up small")).y < tab.bounding_box(css(".next-up strong")).y
    expect tab.count(css("aside .alert")) == 0

    _ = ed.send(Server.catalog.correct_release(comic, books, 1, Edit<Text>.of("1–4", "1-4, S2")))
    wait(5s)
    expect tab.texts(css("aside .tally strong")) == ["4 of 10 chapters"]
    expect tab.texts(css("aside .alert"))
      == ["An editor has added to something that you ticked. Your shelf says what."]
  })
}

test "a late answer to the shelf's question confirms only what it asked about"
    with scenarios, test_tabs {
  play(() => {
    (comic, ann) = (add_comic(signed_in("admin")), joined("ann"))
    correct_volume(comic, 1, "1–4", "1-80")
    finish(ann, comic.id, comic.books, 1)
    correct_volume(comic, 1, "1–80", "1-80, S2")
    tab = ann.open_tab("/comics/{comic.id}/shelf")
    tab.set_network(:late_request(5s))
    tab.click("I've read side story 2")
    correct_volume(comic, 1, "1–80, S2", "1-8, S2")
    correct_volume(comic, 1, "1–8, S2", "1-9, S2")
    wait(1m)
    expect standing(ann, comic) == (ch("1-8, S2"), ch("9"))
  })
}
