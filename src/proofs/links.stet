// The steps by which privacy.stet shows that hidden posts make no difference to a conversation's
// links, whichever comics they lead to.
part of links

pub proof fn same_in_thread(a: State, b: State, user: User, reader: Reader, thread: Thread) {
  require a.looks_like(b, user.id) and thread.is_alike_in(a, b, reader)
  claim if in_thread(a, user, thread) returns x and in_thread(b, user, thread) returns y {
    identical(x, y)
  }

  if ids_by_comic(thread.posts.map(post => a.words_of(post))) returns named {
    prove every (comic, ids) in named {
      if to_posts(a, user, comic, ids) returns x and to_posts(b, user, comic, ids) returns y {
        identical(x, y)
      }
    } by {
      same_to_posts(a, b, user, comic, ids)
    }
  }
}

proof fn same_to_posts(a: State, b: State, user: User, comic: Int, ids: [Text]) {
  require a.looks_like(b, user.id)
  claim if to_posts(a, user, comic, ids) returns x and to_posts(b, user, comic, ids) returns y {
    identical(x, y)
  }

  state.same_reader(a, b, user, comic)
  if not a.comics.has(comic) { return }
  reader = a.reader(user, comic)
  state.same_conversations_of(a, b, reader, ids)
  prove every id: Text {
    if to_conversation(a, reader, id, Set.of(ids)) returns x
        and to_conversation(b, reader, id, Set.of(ids)) returns y {
      identical(x, y)
    }
  } by {
    same_to_conversation(a, b, reader, id, Set.of(ids))
  }
}

proof fn same_to_conversation(a: State, b: State, reader: Reader, id: Str, wanted: Set<Text>) {
  require reader.cannot_tell(a, b)
  claim if to_conversation(a, reader, id, wanted) returns x
      and to_conversation(b, reader, id, wanted) returns y {
    identical(x, y)
  }

  threads.same_thread(a, b, reader, id)
  if threads.one(a, reader, id) returns thread {
    threads.same_answers(a, b, reader, thread)
    if thread.title(a) returns title { same_labels(a, b, reader, thread.posts, wanted, title) }
  }
}

proof fn same_labels(
  a: State,
  b: State,
  reader: Reader,
  posts: [VisiblePost],
  wanted: Set<Text>,
  title: Str,
) {
  require a.says_the_same(b, reader, posts)
  claim if labeled(a, reader.comic, posts, wanted, title) returns x
      and labeled(b, reader.comic, posts, wanted, title) returns y {
    identical(x, y)
  }
}
