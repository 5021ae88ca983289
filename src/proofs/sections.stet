// The steps by which privacy.stet shows that hidden posts make no difference to the sections.
part of sections

pub proof fn same_list(a: State, b: State, user: User, comic: Int, edition: Int?) {
  require a.looks_like(b, user.id)
  claim if list(user, a, comic, edition) returns x and list(user, b, comic, edition) returns y {
    identical(x, y)
  }

  state.same_reader(a, b, user, comic)
  if not a.comics.has(comic) { return }
  reader = a.reader(user, comic)
  if chosen_edition(a, reader, edition) returns some(chosen) {
    places.same_places(a, b, reader, chosen)
    if places.in_edition(a, reader, chosen) returns placed
        and places.in_edition(b, reader, chosen) returns _ {
      threads.same_unread(a, b, reader, placed.map(it => it.post))
    }
  }
}

pub proof fn same_page(
  a: State,
  b: State,
  user: User,
  reader: Reader,
  placed: [Place],
  section: Section,
  show: Filter,
  search: Search,
  page: Int,
) {
  require a.says_the_same(b, reader, placed.map(it => it.post))
  claim if page_of(a, user, reader, placed, section, show, search, page) returns x
      and page_of(b, user, reader, placed, section, show, search, page) returns y {
    identical(x, y)
  }

  if places.posts_in(placed, section) returns posts {
    threads.same_unread(a, b, reader, posts)
    if threads.cut_down_to(posts, placed.map(it => it.post)) returns conversations {
      talk.same_list_of(a, b, user, reader, conversations, show, search, page)
    }
  }
}
