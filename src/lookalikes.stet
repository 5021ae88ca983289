// When two saved states look alike to a member. privacy.stet proves that the queries then give that
// member the same replies in both.
part of state

// The two agree on all that this member is meant to know. They may differ in any way in the posts
// that are hidden from the member, and in those posts' words and reports, in other people's ticks
// and read marks, and in the numbers that the posts were given.
pub spec fn State.looks_like(self, other: State, member: Text) -> Bool {
  @is_valid()
    and other.is_valid()
    and identical(@names, other.names)
    and identical(@comics, other.comics)
    and identical(@editions, other.editions)
    and identical(@releases, other.releases)
    and (every key: TickKey {
      if key.0 == member { identical(@ticks.row(key), other.ticks.row(key)) }
    })
    and (every id: Text { @is_shown_to(member, id) == other.is_shown_to(member, id) })
    and (every id: Text {
      if @is_shown_to(member, id) { @has_same_post(other, member, id) }
    })
    and (every id: Text, later: Text {
      if @is_shown_to(member, id) and @is_shown_to(member, later) {
        (@number_of(id) < @number_of(later)) == (other.number_of(id) < other.number_of(later))
      }
    })
}

pub spec fn State.is_shown_to(self, member: Text, id: Text) -> Bool {
  @posts.row(id) is some(post)
    and (every chapter: Chapter {
      if @depends_on(id, chapter) { @has_finished(member, post.comic, chapter) }
    })
}

spec fn State.has_same_post(self, other: State, member: Text, id: Text) -> Bool {
  @posts.row(id) is some(post)
    and other.posts.row(id) is some(twin)
    and identical(twin, Post { ..post, number: twin.number })
    and identical(@words.row(id), other.words.row(id))
    and (every key: (Text, Text) {
      if key.0 == id { @reports.row(key) == other.reports.row(key) }
    })
    and @has_seen(member, post) == other.has_seen(member, twin)
}

spec fn State.has_seen(self, member: Text, post: Post) -> Bool {
  @visits.row((member, post.conversation)) is some(visit) and visit.seen.has(post.number)
}
