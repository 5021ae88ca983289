// The steps by which privacy.stet shows that hidden posts make no difference to a reader's
// conversations.
part of threads

// Both states say the same about the conversation, however a query asks.
pub spec fn Thread.is_alike_in(self, a: State, b: State, reader: Reader) -> Bool {
  a.says_the_same(b, reader, @posts)
    and (if @opening_elsewhere is some(opening) { a.says_the_same(b, reader, [opening]) })
    and @posts.all(it => it.conversation == @posts[0].conversation)
}

proof fn same_without_dead_ends(a: State, b: State, posts: [VisiblePost]) {
  require every post in posts { a.is_deleted(post) == b.is_deleted(post) }
  claim identical(without_dead_ends(a, posts), without_dead_ends(b, posts))
}

pub proof fn same_threads(a: State, b: State, reader: Reader) {
  require reader.cannot_tell(a, b)
  claim if of_comic(a, reader) returns xs and of_comic(b, reader) returns ys {
    identical(xs, ys) and (every thread in xs { thread.is_alike_in(a, b, reader) })
  }

  state.same_posts(a, b, reader)
  same_without_dead_ends(a, b, a.visible_posts(reader))
}

pub proof fn same_answers(a: State, b: State, reader: Reader, thread: Thread) {
  require thread.is_alike_in(a, b, reader)
  claim if thread.title(a) returns x and thread.title(b) returns y { identical(x, y) }
  claim if thread.has_reports(a) returns x and thread.has_reports(b) returns y { x == y }
  claim if thread.unread(a, reader) returns x and thread.unread(b, reader) returns y {
    identical(x, y)
  }
}

pub proof fn same_thread(a: State, b: State, reader: Reader, id: Str) {
  require reader.cannot_tell(a, b)
  claim identical(
    without_dead_ends(a, a.visible_in(reader, id)),
    without_dead_ends(b, b.visible_in(reader, id)),
  )
  claim if one(a, reader, id) returns thread { thread.is_alike_in(a, b, reader) }

  state.same_conversation(a, b, reader, id)
  same_without_dead_ends(a, b, a.visible_in(reader, id))
}

pub proof fn same_unread(a: State, b: State, reader: Reader, posts: [VisiblePost]) {
  require a.says_the_same(b, reader, posts)
  claim if unread_among(a, reader, posts) returns x and unread_among(b, reader, posts) returns y {
    identical(x, y)
  }

  if newest_first(posts) returns all {
    prove every thread in all {
      if thread.unread(a, reader) returns x and thread.unread(b, reader) returns y {
        identical(x, y)
      }
    } by {
      same_answers(a, b, reader, thread)
    }
  }
}
