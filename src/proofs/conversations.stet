// The steps by which privacy.stet shows that hidden posts make no difference to one conversation.
part of conversations

pub proof fn same_layout(a: State, b: State, user: User, reader: Reader, thread: Thread) {
  require thread.is_alike_in(a, b, reader)
  require every post in thread.posts {
    if a.reporters_of(user, post) returns x and b.reporters_of(user, post) returns y {
      identical(x, y)
    }
  }

  claim if laid_out(a, user, reader, thread) returns x
      and laid_out(b, user, reader, thread) returns y {
    identical(x, y)
  }

  threads.same_answers(a, b, reader, thread)
  same_authors(a, b, thread.posts)
}

proof fn same_authors(a: State, b: State, visible: [VisiblePost]) {
  require every post in visible { identical(a.author_of(post), b.author_of(post)) }
  claim if authors_of(a, visible) returns x and authors_of(b, visible) returns y { identical(x, y) }
}
