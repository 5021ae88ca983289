// When two saved states look alike to a member. privacy.stet proves that the queries then give that
// member the same replies in both.
part of state

// The two agree on all that this member is meant to know. They may differ in any way in the posts
// that are hidden from the member, and in those posts' words and reports, in other people's ticks
// and read marks, in who else has reported a post or had a report dismissed, and in the numbers
// that the posts were given.
pub spec fn State.looks_like(self, other: State, member: Text) -> Bool {
  @is_valid()
    and other.is_valid()
    and identical(@names, other.names)
    and identical(@comics, other.comics)
    and identical(@editions, other.editions)
    and identical(@releases, other.releases)
    and identical(@earlier_listings, other.earlier_listings)
    and (every key: TickKey {
      if key.0 == member { identical(@ticks.row(key), other.ticks.row(key)) }
    })
    and (every id: Text { @is_shown_to(member, id) == other.is_shown_to(member, id) })
    and (every id: Text {
      if @is_shown_to(member, id) { @has_same_post(other, member, id) }
    })
    and (every id: Text, later: Text {
      if @is_shown_to(member, id) and @is_shown_to(member, later) {
        (@number_of(id) < @number_of(later)) == (other.number_of(id) < other.number_of(later))
      }
    })
}

pub spec fn State.is_shown_to(self, member: Text, id: Text) -> Bool {
  @posts.row(id) is some(post)
    and (every chapter: Chapter {
      if @depends_on(id, chapter) { @has_finished(member, post.comic, chapter) }
    })
}

spec fn State.has_same_post(self, other: State, member: Text, id: Text) -> Bool {
  @posts.row(id) is some(post)
    and other.posts.row(id) is some(twin)
    and identical(twin, Post { ..post, number: twin.number })
    and identical(@words.row(id), other.words.row(id))
    and (every reason: Reason {
      @is_reported_for(id, reason) == other.is_reported_for(id, reason)
    })
    and @reports.row((id, member)) == other.reports.row((id, member))
    and @dismissed.row((id, member)) == other.dismissed.row((id, member))
    and @has_read_mark(member, id) == other.has_read_mark(member, id)
}

// An editor is also meant to know who has reported the posts that they can see.
pub spec fn State.has_same_reporters(self, other: State, member: Text) -> Bool {
  every key: (Text, Text) {
    if @is_shown_to(member, key.0) { @reports.row(key) == other.reports.row(key) }
  }
}

// ## Writes
// Each write on a post claims this, so it can't leave a mark on a parent, a count or anything else
// that others see.
pub spec fn State.differs_only_in_post(self, was: State, id: Text) -> Bool {
  identical(self, State {
    ..was,
    posts: @posts,
    words: @words,
    reports: @reports,
    dismissed: @dismissed,
  })
    and (every other: Text {
      if other != id {
        identical(@posts.row(other), was.posts.row(other))
          and identical(@words.row(other), was.words.row(other))
      }
    })
    and (every key: (Text, Text) {
      if key.0 != id {
        @reports.row(key) == was.reports.row(key) and @dismissed.row(key) == was.dismissed.row(key)
      }
    })
}

// Writing, editing, deleting, reporting or moderating a post that's hidden from a member leaves a
// state that looks the same to them. A post that doesn't exist yet isn't shown to anyone.
pub proof fn hidden_write_leaves_no_trace(before: State, after: State, member: Text, id: Text) {
  require before.is_valid() and after.is_valid() and after.differs_only_in_post(before, id)
  require not before.is_shown_to(member, id) and not after.is_shown_to(member, id)
  claim before.looks_like(after, member) and before.has_same_reporters(after, member)

  prove every other: Text {
    if before.is_shown_to(member, other) { after.is_shown_to(member, other) }
  } by {
    stays_shown(before, after, member, id, other)
  }

  prove every other: Text {
    if after.is_shown_to(member, other) { before.is_shown_to(member, other) }
  } by {
    stays_shown(after, before, member, id, other)
  }
}
