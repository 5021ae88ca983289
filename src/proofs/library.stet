// The steps by which privacy.stet shows that hidden posts make no difference to the library.
part of library

pub proof fn same_list(a: State, b: State, user: User) {
  require a.looks_like(b, user.id)
  claim if list(user, a) returns x and list(user, b) returns y { identical(x, y) }

  prove every (id, comic) in a.comics.entries() {
    if card(a, user, id, comic) returns x and card(b, user, id, comic) returns y { identical(x, y) }
  } by {
    same_card(a, b, user, id, comic)
  }
}

proof fn same_card(a: State, b: State, user: User, id: Int, comic: state.Comic) {
  require a.looks_like(b, user.id) and a.comics.has(id)
  claim if card(a, user, id, comic) returns x and card(b, user, id, comic) returns y {
    identical(x, y)
  }

  state.same_reader(a, b, user, id)
  reader = a.reader(user, id)
  threads.same_threads(a, b, reader)
  if threads.of_comic(a, reader) returns visible and threads.of_comic(b, reader) returns _ {
    prove every thread in visible {
      (if thread.unread(a, reader) returns x and thread.unread(b, reader) returns y {
        identical(x, y)
      }) and (if thread.has_reports(a) returns x and thread.has_reports(b) returns y { x == y })
    } by {
      threads.same_answers(a, b, reader, thread)
    }
  }
}
