import calls { Seen }
import server/scenarios { TestClient, kill, start }
import ../share/notation { ch }
import ./account { joined, signed_in }
import ./catalog { add_comic, correct_volume, releases_in, Sample }
import ./main { play }

// Ticks a release, as it's listed now.
pub fn finish(member: TestClient, comic: Sample, edition: Int, number: Int) {
  listed = releases_in(member, comic, edition)
  release = listed.first_where(it => it.number == number) else panic("it's listed")
  id = ReleaseId { comic: comic.id, edition, number }
  member.send(Server.reading.set_ticked(id, release.chapters))
}

// Ticks the first `count` releases of an edition.
pub fn catch_up(member: TestClient, comic: Sample, edition: Int, count: Int) {
  listed = releases_in(member, comic, edition)
  member.send(Server.reading.tick_all(comic.id, edition, listed[..count]))
}

pub fn untick(member: TestClient, comic: Sample, edition: Int, number: Int) {
  member.send(Server.reading.set_ticked(ReleaseId { comic: comic.id, edition, number }, none))
}

fn progress_of(member: TestClient, comic: Sample) -> Progress {
  member.send(Server.reading.progress(comic.id))
}

test "chapters add up across editions, for one reader and one comic, through a restart"
    with scenarios {
  play(() => {
    (editor, ann, bo) = (signed_in("admin"), joined("ann"), joined("bo"))
    (comic, other) = (add_comic(editor), add_comic(editor, "Other"))
    finish(ann, comic, comic.books, 1)
    finish(ann, comic, comic.english, 2)
    finish(ann, comic, comic.magazine, 4)
    kill()
    start([])
    expect progress_of(ann, comic).finished == ch("1-4, 6-10")
    expect progress_of(ann, other).finished.is_empty()
      and progress_of(bo, comic).finished.is_empty()

    // Chapter 4 stays, since she read it in the magazine too.
    untick(ann, comic, comic.books, 1)
    expect progress_of(ann, comic).finished == ch("4, 6-10")
  })
}

test "a correction takes a chapter away at once, but only the reader can add one" with scenarios {
  play(() => {
    (comic, ann) = (add_comic(signed_in("admin")), joined("ann"))
    finish(ann, comic, comic.books, 1)
    correct_volume(comic, 1, "1–4", "2-40")
    expect progress_of(ann, comic).finished == ch("2-4")
    expect progress_of(ann, comic).ticked.map(it => it.unconfirmed) == [ch("5-40")]
    finish(ann, comic, comic.books, 1)
    expect progress_of(ann, comic).finished == ch("2-40")
  })
}

test "a tick counts only for chapters that were both shown and listed" with scenarios {
  play(() => {
    (comic, ann) = (add_comic(signed_in("admin")), joined("ann"))
    id = ReleaseId { comic: comic.id, edition: comic.books, number: 1 }
    ann.send(Server.reading.set_ticked(id, ch("3-99")))
    correct_volume(comic, 1, "1–4", "1-6")
    expect progress_of(ann, comic).finished == ch("3-4")
  })
}

test "a removed release stops counting, and counts again when it's put back" with scenarios {
  play(() => {
    (editor, ann) = (signed_in("admin"), joined("ann"))
    comic = add_comic(editor)
    catch_up(ann, comic, comic.books, 2)
    listed = releases_in(editor, comic, comic.books)
    editor.send(Server.catalog.remove_releases(comic.id, comic.books, Seen.of([copy listed[1]])))
    expect progress_of(ann, comic).finished == ch("1-4")
    expect progress_of(ann, comic).last?.release.name == "Volume 1"
    expect ann.send(Server.reading.tick_all(comic.id, comic.books, listed)) fails e
      and e.message == "An editor has removed that issue or volume."
    editor.send(Server.catalog.add_releases(comic.id, comic.books, 2, "5-9", none))
    expect progress_of(ann, comic).finished == ch("1-8")
  })
}

test "the last release is the one that was ticked last, and the next skips ticked ones"
    with scenarios {
  play(() => {
    (comic, ann) = (add_comic(signed_in("admin")), joined("ann"))
    finish(ann, comic, comic.english, 2)
    expect progress_of(ann, comic).next is none
    finish(ann, comic, comic.magazine, 4)
    catch_up(ann, comic, comic.magazine, 3)
    finish(ann, comic, comic.english, 2)
    now = progress_of(ann, comic)
    expect now.last?.release.name == "Issue 3" and now.next?.release.name == "Issue 5"
  })
}
