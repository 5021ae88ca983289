// What readers have finished.
part of state

// A reader's id, and then a ReleaseKey.
type TickKey = (Text, Int, Int, Int)

spec fn State.has_finished(self, reader_id: Text, comic: Int, chapter: Chapter) -> Bool {
  any edition: Int, number: Int { @has_read_in(reader_id, (comic, edition, number), chapter) }
}

// A chapter counts if it was in the release when the reader ticked that, and has been ever since.
// So an editor can take a chapter away, but only the reader can give it back.
spec fn State.has_read_in(self, reader_id: Text, key: ReleaseKey, chapter: Chapter) -> Bool {
  @tick_on(reader_id, key) is some(tick)
    and @releases.row(key) is some(release)
    and release.chapters.has(chapter)
    and tick.has_kept(chapter, @listings_before(key))
}

spec fn Tick.has_kept(self, chapter: Chapter, earlier: [Chapters]) -> Bool {
  @chapters.has(chapter) and (every at in @listing..earlier.size { earlier[at].has(chapter) })
}

// The chapter counts, or it did when the release was removed.
spec fn State.holds(self, reader_id: Text, key: ReleaseKey, chapter: Chapter) -> Bool {
  if @releases.row(key) is not none { return @has_read_in(reader_id, key, chapter) }
  earlier = @listings_before(key)
  earlier.size > 0 and @tick_on(reader_id, key) is some(tick) and tick.has_kept(chapter, earlier)
}

// Unless its reader has changed it, no tick holds a chapter that it didn't in `was`.
spec fn State.finishes_nothing_unasked(self, was: State) -> Bool {
  every reader_id: Text, key: ReleaseKey, chapter: Chapter {
    if identical(@tick_on(reader_id, key), was.tick_on(reader_id, key))
        and @holds(reader_id, key, chapter) {
      was.holds(reader_id, key, chapter)
    }
  }
}

// No tick is of a listing that's still to come.
spec fn State.has_timely_ticks(self) -> Bool {
  every key: TickKey {
    if @ticks.row(key) is some(tick) {
      tick.listing <= @listings_before((key.1, key.2, key.3)).size
    }
  }
}

spec fn State.tick_on(self, reader_id: Text, key: ReleaseKey) -> Tick? {
  @ticks.row((reader_id, key.0, key.1, key.2))
}

// A tick on a release that's still listed, with the chapters that it counts for.
pub data FinishedRelease { key: ReleaseKey, chapters: Chapters, turn: Int }

fn State.finished_releases(self, reader_id: Text, comic: Int) -> List<FinishedRelease> {
  claim every found in result {
    found.key.0 == comic and every chapter: Chapter {
      found.chapters.has(chapter) == @has_read_in(reader_id, found.key, chapter)
    }
  }

  claim every edition: Int, number: Int, chapter: Chapter {
    if @has_read_in(reader_id, (comic, edition, number), chapter) {
      result.any(found => found.key == (comic, edition, number))
    }
  }

  @still_listed(@ticks_of(reader_id, comic))
}

fn State.ticks_of(self, reader_id: Text, comic: Int) -> List<(TickKey, Tick)> {
  claim every (key, tick) in result {
    key.0 == reader_id and key.1 == comic and @ticks.row(key) == tick
  }

  claim every edition: Int, number: Int {
    if @ticks.row((reader_id, comic, edition, number)) is some(tick) {
      result.has(((reader_id, comic, edition, number), tick))
    }
  }

  claim result.strictly_sorted((a, b) => a.0 < b.0)

  @ticks.all().under((reader_id, comic)).to_list()
}

fn State.still_listed(self, ticked: [(TickKey, Tick)]) -> List<FinishedRelease> {
  ticked.filter_map((((_, comic, edition, number), tick)) => {
    key = (comic, edition, number)
    counted = tick.counted_in(try @releases.get(key), @listings_before(key))
    FinishedRelease { key, chapters: counted, turn: tick.turn }
  })
}

fn Tick.counted_in(self, release: Release, earlier: [Chapters]) -> Chapters {
  claim every chapter: Chapter {
    result.has(chapter) == (release.chapters.has(chapter) and @has_kept(chapter, earlier))
  }

  var counted = @chapters.within(release.chapters)
  for at in @listing..earlier.size { counted = counted.within(earlier[at]) }
  counted
}

pub fn chapters_in(finished: [FinishedRelease]) -> Chapters {
  claim every chapter: Chapter {
    result.has(chapter) == finished.any(it => it.chapters.has(chapter))
  }

  claim result.is_tidy()

  chapters.joined(finished.flat_map(it => it.chapters.spans))
}

// Ticks each release in turn for the caller, with the chapters that they were shown in it.
pub fn State.tick(edit self, tx: saved_state.Tx, comic: Int, shown: [(Int, Int, Chapters)]) {
  claim succeeds == shown.all(it => old @releases.has((comic, it.0, it.1)))
  claim if succeeds { @has_ticked_just(old self, tx.user_id, comic, shown) }

  var turn = @ticks.all().under((tx.user_id, comic)).values().map(it => it.turn).max() else 0
  releases = merged(shown)
  for done, (edition, number, on_screen) in releases {
    invariant @has_ticked_just(old self, tx.user_id, comic, releases[..done])

    key = (copy tx.user_id, comic, edition, number)
    release = @release((comic, edition, number))
    earlier = @listings_before((comic, edition, number))
    confirmed = release.chapters.within(on_screen)
    counted = @ticks.get(key).map(it => it.counted_in(release, earlier))

    // Repeating a tick, as from a second device, doesn't make it the last one.
    if counted is some(already) and already.covers(confirmed) { continue }
    turn += 1
    all = confirmed.plus(counted else Chapters {})
    @ticks.put(key, Tick { chapters: all, turn, listing: earlier.size })
  }
}

// Names each release once. Otherwise a request could have a large tick worked over again for each
// few bytes that it sent.
fn merged(shown: [(Int, Int, Chapters)]) -> List<(Int, Int, Chapters)> {
  claim every one in shown { result.any(it => it.0 == one.0 and it.1 == one.1) }
  claim every one in result { shown.any(it => it.0 == one.0 and it.1 == one.1) }

  claim every edition: Int, number: Int, chapter: Chapter {
    result.any(it => it.0 == edition and it.1 == number and it.2.has(chapter))
      == shown.any(it => it.0 == edition and it.1 == number and it.2.has(chapter))
  }

  var by_release = Map<(Int, Int), Chapters>()
  for done, (edition, number, on_screen) in shown {
    invariant every key: (Int, Int) {
      by_release.has(key) == shown[..done].any(it => it.0 == key.0 and it.1 == key.1)
    }

    invariant every key: (Int, Int), chapter: Chapter {
      (by_release.get(key) is some(set) and set.has(chapter))
        == shown[..done].any(it => it.0 == key.0 and it.1 == key.1 and it.2.has(chapter))
    }

    by_release.get_or_insert((edition, number), Chapters {}).spans.extend(on_screen.spans)
  }

  by_release.map((key, set) => (key.0, key.1, set))
}

// Each release in `shown` is ticked, and counts for just what it did in `was` and the chapters that
// were both shown and listed. No other tick has changed.
pub spec fn State.has_ticked_just(
  self,
  was: State,
  reader_id: Text,
  comic: Int,
  shown: [(Int, Int, Chapters)],
) -> Bool {
  every key: TickKey {
    release_key = (key.1, key.2, key.3)
    if key.0 == reader_id and key.1 == comic and shown.any(it => it.0 == key.2 and it.1 == key.3) {
      @ticks.row(key) is not none
        and was.releases.row(release_key) is some(release)
        and (every chapter: Chapter {
          @has_read_in(reader_id, release_key, chapter)
            == (was.has_read_in(reader_id, release_key, chapter)
              or (release.chapters.has(chapter)
                and shown.any(it => it.0 == key.2 and it.1 == key.3 and it.2.has(chapter))))
        })
    } else {
      @ticks.row(key) == was.ticks.row(key)
    }
  }
}

pub fn State.untick(edit self, tx: saved_state.Tx, comic: Int, edition: Int, number: Int) {
  @ticks.remove((tx.user_id, comic, edition, number))
}
