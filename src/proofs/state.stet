// The steps by which privacy.stet shows that access.stet gives a member the same answers in two
// states that look alike to them.
part of state

pub spec fn Reader.cannot_tell(self, a: State, b: State) -> Bool {
  a.looks_like(b, @id) and a.is_reader(self, @id, @comic)
}

// All that a query can ask about one of these posts has the same answer in both.
pub spec fn State.says_the_same(self, other: State, reader: Reader, posts: [VisiblePost]) -> Bool {
  every post in posts {
    identical(@words_of(post), other.words_of(post))
      and identical(@posts.row(post.id)?.gives_away, other.posts.row(post.id)?.gives_away)
      and @is_deleted(post) == other.is_deleted(post)
      and identical(@author_of(post), other.author_of(post))
      and (every reason: Reason {
        @is_reported_for(post.id, reason) == other.is_reported_for(post.id, reason)
      })
      and @has_reported(reader, post) == other.has_reported(reader, post)
      and @is_report_dismissed(reader, post) == other.is_report_dismissed(reader, post)
      and @is_unread(reader, post) == other.is_unread(reader, post)
  }
}

proof fn same_ticks(a: State, b: State, member: Text, comic: Int) {
  require a.looks_like(b, member)
  claim identical(a.ticks_of(member, comic), b.ticks_of(member, comic))

  same_members_sorted(a.ticks_of(member, comic), b.ticks_of(member, comic), (x, y) => x.0 < y.0)
}

proof fn same_releases(a: State, b: State, member: Text, comic: Int) {
  require a.looks_like(b, member)
  claim identical(a.finished_releases(member, comic), b.finished_releases(member, comic))

  same_ticks(a, b, member, comic)
}

pub proof fn same_reader(a: State, b: State, user: User, comic: Int) {
  require a.looks_like(b, user.id)
  claim identical(a.finished_releases(user.id, comic), b.finished_releases(user.id, comic))
  claim if a.comics.has(comic) { identical(a.reader(user, comic), b.reader(user, comic)) }

  same_releases(a, b, user.id, comic)
}

proof fn same_dependencies(a: State, b: State, member: Text, id: Text) {
  require a.looks_like(b, member) and a.is_shown_to(member, id)
  claim every chapter: Chapter { a.depends_on(id, chapter) == b.depends_on(id, chapter) }
  decreases a.number_of(id)

  if a.posts.row(id)?.parent is some(parent) { same_dependencies(a, b, member, parent) }
}

proof fn same_ids(a: State, b: State, reader: Reader) {
  require reader.cannot_tell(a, b)
  claim every id: Text { a.may_see(reader, id) == b.may_see(reader, id) }
  claim every id: Text {
    if a.may_see(reader, id) {
      a.is_shown_to(reader.id, id) and a.has_same_post(b, reader.id, id)
    }
  }
}

pub proof fn same_posts(a: State, b: State, reader: Reader) {
  require reader.cannot_tell(a, b)
  claim identical(a.visible_posts(reader), b.visible_posts(reader))
  claim a.says_the_same(b, reader, a.visible_posts(reader))

  same_ids(a, b, reader)
  same_lists(a, b, reader, a.visible_posts(reader), b.visible_posts(reader))
}

pub proof fn same_conversation(a: State, b: State, reader: Reader, id: Str) {
  require reader.cannot_tell(a, b)
  claim identical(a.visible_in(reader, id), b.visible_in(reader, id))
  claim a.says_the_same(b, reader, a.visible_in(reader, id))

  same_ids(a, b, reader)
  same_lists(a, b, reader, a.visible_in(reader, id), b.visible_in(reader, id))
}

pub proof fn same_post(a: State, b: State, reader: Reader, id: Text) {
  require reader.cannot_tell(a, b)
  claim a.may_see(reader, id) == b.may_see(reader, id)
  claim if a.may_see(reader, id) {
    a.conversation_of(id) == b.conversation_of(id)
      and a.is_opening(id) == b.is_opening(id)
      and a.has_words(id) == b.has_words(id)
  }

  same_ids(a, b, reader)
}

pub proof fn same_conversations_of(a: State, b: State, reader: Reader, ids: [Text]) {
  require reader.cannot_tell(a, b)
  claim if a.conversations_of(reader, ids) returns x and b.conversations_of(reader, ids) returns y {
    identical(x, y)
  }

  same_ids(a, b, reader)
  filter_same(ids, id => a.may_see(reader, id), id => b.may_see(reader, id))
}

proof fn same_lists(a: State, b: State, reader: Reader, xs: [VisiblePost], ys: [VisiblePost]) {
  require a.looks_like(b, reader.id)
  require a.is_safe_for(reader, xs)
    and a.have_true_unlocked_flags(reader, xs)
    and a.is_oldest_first(xs)
  require b.is_safe_for(reader, ys)
    and b.have_true_unlocked_flags(reader, ys)
    and b.is_oldest_first(ys)
  require every id: Text { has_post(xs, id) == has_post(ys, id) }
  require every x in xs { a.is_shown_to(reader.id, x.id) }
  claim identical(xs, ys) and a.says_the_same(b, reader, xs)

  same_details(a, b, reader, xs)
  prove every x in xs {
    every y in ys {
      if x.id == y.id { identical(x, y) }
    }
  } by {
    same_dependencies(a, b, reader.id, x.id)
  }

  prove every x in xs { has_post(ys, x.id) }
  prove every y in ys { has_post(xs, y.id) }

  same_members_sorted(xs, ys, (x, y) => a.number_of(x.id) < a.number_of(y.id))
}

proof fn same_details(a: State, b: State, reader: Reader, posts: [VisiblePost]) {
  require a.looks_like(b, reader.id) and a.is_safe_for(reader, posts)
  require every post in posts { a.is_shown_to(reader.id, post.id) }
  claim a.says_the_same(b, reader, posts)
}

pub proof fn same_reporters(a: State, b: State, user: User, post: VisiblePost) {
  require a.looks_like(b, user.id) and a.is_shown_to(user.id, post.id)
  require if is_editor(user) { a.has_same_reporters(b, user.id) }
  claim if a.reporters_of(user, post) returns x and b.reporters_of(user, post) returns y {
    identical(x, y)
  }

  if is_editor(user) and a.reports_on(post.id) returns xs and b.reports_on(post.id) returns ys {
    same_members_sorted(xs, ys, (x, y) => x.0 < y.0)
  }
}

// No post that's shown can be under the hidden one.
proof fn stays_shown(a: State, b: State, member: Text, hidden: Text, id: Text) {
  require a.is_valid() and identical(a.ticks, b.ticks) and identical(a.releases, b.releases)
  require identical(a.earlier_listings, b.earlier_listings)
  require every other: Text {
    if other != hidden { identical(a.posts.row(other), b.posts.row(other)) }
  }

  require not a.is_shown_to(member, hidden) and a.is_shown_to(member, id)
  claim b.is_shown_to(member, id)
  claim every chapter: Chapter { a.depends_on(id, chapter) == b.depends_on(id, chapter) }
  decreases a.number_of(id)

  if a.posts.row(id)?.parent is some(parent) { stays_shown(a, b, member, hidden, parent) }
}
