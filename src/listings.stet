// How releases change. What one listed before each correction or removal is kept, since a tick only
// counts for the chapters that have been in every listing since it was made.
part of state

fn State.listings_before(self, key: ReleaseKey) -> List<Chapters> {
  @earlier_listings.get(key)?.listings else []
}

// Adds or corrects a release, or with none, removes it. Nobody's tick is touched.
pub fn State.set_release(edit self, key: ReleaseKey, release: Release?) {
  var earlier = @listings_before(key)
  if @releases.get(key) is some(was) {
    earlier.push(was.chapters)
  } else if earlier.is_empty() {
    // Ticks may be left from a release that was removed before listings were kept. Nobody knows
    // what they counted for then, so their readers are asked.
    earlier.push(Chapters {})
  }

  @earlier_listings.put(key, EarlierListings { listings: earlier })
  match release {
    some(now) => @releases.put(key, now)
    none => @releases.remove(key)
  }
}
