// Proves that previews, counts, order and refusals owe nothing to a hidden post, to anyone
// else's ticks or read marks, or to who else made a report. Each function calls one query on two
// saved states that differ only in those, as `looks_like` in lookalikes.stet says, and gets the
// same outcome from both. Nothing calls them. Add one for each new query, or
// test/queries_are_private.py will fail.
import server/backend { User }
import ../share/filtering { Filter, Search }
import ../share/placing { Section }
import ./catalog
import ./conversations
import ./library
import ./links
import ./places
import ./reading
import ./sections
import ./state { Reader, State }
import ./talk
import ./threads
import ./unlocked

type Outcome<T, E> = replied(T) | refused(E)

fn outcome<T, E>(call: fn() -> T fails E) -> Outcome<T, E> {
  :replied(call() catch refusal { return :refused(refusal) })
}

pub fn same_talk(
  a: State,
  b: State,
  user: User,
  comic: Int,
  show: Filter,
  search: Search,
  page: Int,
) -> ProofOnly<Bool> fails nothing {
  proved require a.looks_like(b, user.id)
  claim result

  in_a = outcome(() => talk.list(user, a, comic, show, search, page))
  in_b = outcome(() => talk.list(user, b, comic, show, search, page))
  proof talk.same_list(a, b, user, comic, show, search, page)
  proof_only(identical(in_a, in_b))
}

pub fn same_sections(a: State, b: State, user: User, comic: Int, edition: Int?) -> ProofOnly<Bool>
    fails nothing {
  proved require a.looks_like(b, user.id)
  claim result

  in_a = outcome(() => sections.list(user, a, comic, edition))
  in_b = outcome(() => sections.list(user, b, comic, edition))
  proof sections.same_list(a, b, user, comic, edition)
  proof_only(identical(in_a, in_b))
}

pub fn same_section(
  a: State,
  b: State,
  user: User,
  comic: Int,
  edition: Int,
  section: Section,
  show: Filter,
  search: Search,
  page: Int,
) -> ProofOnly<Bool> fails nothing {
  proved require a.looks_like(b, user.id)
  claim result

  in_a = outcome(() => sections.get(user, a, comic, edition, section, show, search, page))
  in_b = outcome(() => sections.get(user, b, comic, edition, section, show, search, page))
  spec is_same = identical(in_a, in_b)

  proof state.same_reader(a, b, user, comic)
  reader = a.reader(user, comic) catch _ { return proof_only(is_same) }
  proof places.same_places(a, b, reader, edition)
  placed = places.in_edition(a, reader, edition)
  proof sections.same_page(a, b, user, reader, placed, section, show, search, page)
  proof_only(is_same)
}

pub fn same_conversation(a: State, b: State, user: User, comic: Int, id: Text) -> ProofOnly<Bool>
    fails nothing {
  proved require a.looks_like(b, user.id)
  proved require if state.is_editor(user) { a.has_same_reporters(b, user.id) }
  claim result

  in_a = outcome(() => conversations.get(user, a, comic, id))
  in_b = outcome(() => conversations.get(user, b, comic, id))
  spec is_same = identical(in_a, in_b)

  proof state.same_reader(a, b, user, comic)
  reader = a.reader(user, comic) catch _ { return proof_only(is_same) }
  proof state.same_post(a, b, reader, id)
  proof threads.same_thread(a, b, reader, a.conversation_of(id))
  thread = threads.opened_by(a, reader, id) catch _ { return proof_only(is_same) }
  prove every post in thread.posts {
    if a.reporters_of(user, post) returns x and b.reporters_of(user, post) returns y {
      identical(x, y)
    }
  } by {
    state.same_reporters(a, b, user, post)
  }

  proof conversations.same_layout(a, b, user, reader, thread)
  proof_only(is_same)
}

pub fn same_links(a: State, b: State, user: User, comic: Int, id: Text) -> ProofOnly<Bool>
    fails nothing {
  proved require a.looks_like(b, user.id)
  claim result

  in_a = outcome(() => links.in_conversation(user, a, comic, id))
  in_b = outcome(() => links.in_conversation(user, b, comic, id))
  spec is_same = identical(in_a, in_b)

  proof state.same_reader(a, b, user, comic)
  reader = a.reader(user, comic) catch _ { return proof_only(is_same) }
  proof state.same_post(a, b, reader, id)
  proof threads.same_thread(a, b, reader, a.conversation_of(id))
  thread = threads.opened_by(a, reader, id) catch _ { return proof_only(is_same) }
  proof links.same_in_thread(a, b, user, reader, thread)
  proof_only(is_same)
}

pub fn same_unlocked(a: State, b: State, user: User, comic: Int) -> ProofOnly<Bool> fails nothing {
  proved require a.looks_like(b, user.id)
  claim result

  in_a = outcome(() => unlocked.tally(user, a, comic))
  in_b = outcome(() => unlocked.tally(user, b, comic))
  spec is_same = identical(in_a, in_b)

  proof state.same_reader(a, b, user, comic)
  reader = a.reader(user, comic) catch _ { return proof_only(is_same) }
  proof threads.same_threads(a, b, reader)
  proof unlocked.same_tally(a, b, reader, threads.of_comic(a, reader))
  proof_only(is_same)
}

pub fn same_library(a: State, b: State, user: User) -> ProofOnly<Bool> fails nothing {
  proved require a.looks_like(b, user.id)
  claim result

  in_a = outcome(() => library.list(user, a))
  in_b = outcome(() => library.list(user, b))
  proof library.same_list(a, b, user)
  proof_only(identical(in_a, in_b))
}

pub fn same_progress(a: State, b: State, user: User, comic: Int) -> ProofOnly<Bool> fails nothing {
  proved require a.looks_like(b, user.id)
  claim result

  in_a = outcome(() => reading.progress(user, a, comic))
  in_b = outcome(() => reading.progress(user, b, comic))
  proof state.same_reader(a, b, user, comic)
  proof_only(identical(in_a, in_b))
}

pub fn same_catalog(a: State, b: State, user: User, comic: Int) -> ProofOnly<Bool> fails nothing {
  proved require a.looks_like(b, user.id)
  claim result

  in_a = outcome(() => catalog.of_comic(user, a, comic))
  in_b = outcome(() => catalog.of_comic(user, b, comic))
  proof_only(identical(in_a, in_b))
}

// A reply, an edit or a report finds its post by `visible_post`, whose refusal is the same for a
// hidden post as for one that doesn't exist.
pub fn same_refusal(db: State, reader: Reader, id: Text) -> ProofOnly<Bool> fails nothing {
  proved require db.is_valid() and not db.may_see(reader, id)
  claim result

  found = outcome(() => db.visible_post(reader, id))
  proof_only(found is :refused(refusal) and identical(refusal, state.not_visible()))
}
