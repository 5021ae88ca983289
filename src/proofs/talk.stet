// The steps by which privacy.stet shows that hidden posts make no difference to the list of
// conversations.
part of talk

pub proof fn same_list(
  a: State,
  b: State,
  user: User,
  comic: Int,
  show: Filter,
  search: Search,
  page: Int,
) {
  require a.looks_like(b, user.id)
  claim if list(user, a, comic, show, search, page) returns x
      and list(user, b, comic, show, search, page) returns y {
    identical(x, y)
  }

  state.same_reader(a, b, user, comic)
  if not a.comics.has(comic) { return }
  reader = a.reader(user, comic)
  threads.same_threads(a, b, reader)
  if threads.of_comic(a, reader) returns visible and threads.of_comic(b, reader) returns _ {
    same_list_of(a, b, user, reader, visible, show, search, page)
  }
}

pub proof fn same_list_of(
  a: State,
  b: State,
  user: User,
  reader: Reader,
  visible: List<Thread>,
  show: Filter,
  search: Search,
  page: Int,
) {
  require every thread in visible { thread.is_alike_in(a, b, reader) }
  claim if list_of(a, user, reader, visible, show, search, page) returns x
      and list_of(b, user, reader, visible, show, search, page) returns y {
    identical(x, y)
  }

  same_matches(a, b, reader, visible, search)
  if matching(a, visible, search) returns matches {
    same_entries(a, b, reader, matches)
    if entries(a, reader, matches) returns found {
      same_page(a, b, user, reader, found, show, page)
    }
  }
}

proof fn same_matches(a: State, b: State, reader: Reader, visible: List<Thread>, search: Search) {
  require every thread in visible { thread.is_alike_in(a, b, reader) }
  claim if matching(a, visible, search) returns x and matching(b, visible, search) returns y {
    identical(x, y)
  }

  wanted = text_search.fold(search).words().list()
  prove every thread in visible {
    if thread.mentions(a, wanted) returns x and thread.mentions(b, wanted) returns y { x == y }
  }
}

proof fn same_entries(a: State, b: State, reader: Reader, visible: [Thread]) {
  require every thread in visible { thread.is_alike_in(a, b, reader) }
  claim if entries(a, reader, visible) returns x and entries(b, reader, visible) returns y {
    identical(x, y)
  }

  prove every thread in visible {
    if entry_for(a, reader, thread) returns x and entry_for(b, reader, thread) returns y {
      identical(x, y)
    }
  } by {
    threads.same_answers(a, b, reader, thread)
  }
}

proof fn same_summary(a: State, b: State, reader: Reader, entry: Entry) {
  require entry.thread.is_alike_in(a, b, reader)
  claim if summary(a, entry) returns x and summary(b, entry) returns y { identical(x, y) }

  threads.same_answers(a, b, reader, entry.thread)
  same_preview(a, b, reader, entry.thread.opening())
  filter_same(entry.thread.posts, post => not a.is_deleted(post), post => not b.is_deleted(post))
  posts = entry.thread.posts.filter(post => not a.is_deleted(post))
  same_latest(a, b, reader, posts.filter(post => post.parent is not none))
}

proof fn same_latest(a: State, b: State, reader: Reader, replies: [VisiblePost]) {
  require a.says_the_same(b, reader, replies)
  claim if latest_preview(a, replies) returns x and latest_preview(b, replies) returns y {
    identical(x, y)
  }

  prove every post in replies {
    if preview(a, post) returns x and preview(b, post) returns y { identical(x, y) }
  } by {
    same_preview(a, b, reader, post)
  }

  prove every post in replies {
    if a.reported_for(post) returns x and b.reported_for(post) returns y { identical(x, y) }
  }
}

proof fn same_page(
  a: State,
  b: State,
  user: User,
  reader: Reader,
  found: List<Entry>,
  show: Filter,
  page: Int,
) {
  require every entry in found { entry.thread.is_alike_in(a, b, reader) }
  claim if page_of(a, user, found, show, page) returns x
      and page_of(b, user, found, show, page) returns y {
    identical(x, y)
  }

  prove every entry in found {
    if summary(a, entry) returns x and summary(b, entry) returns y { identical(x, y) }
  } by {
    same_summary(a, b, reader, entry)
  }
}

proof fn same_preview(a: State, b: State, reader: Reader, post: VisiblePost) {
  require a.says_the_same(b, reader, [post])
  claim if preview(a, post) returns x and preview(b, post) returns y { identical(x, y) }
}
