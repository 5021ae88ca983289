// Generated steps are taken both in model.tests and through the real exports.
import calls { Edit, Seen }
import tasks
import server/backend { fake_user, Tx }
import server/saved_state { fake_tx }
import ../share/filtering { Filter }
import ../share/needs
import ../share/notation
import ./links
import ./model {
  Action, chapters_of, Edition, every_section, Mask, Model, picked, Shelf, Who, Word,
}
import ./posts { Opening, Reply, Revision }
import ./reading { ReleaseId }
import ./reports { Case }
import ./roles { Role }
import ./state { State }
import ./talk

const comic = 1

// `back` picks a post, counting from the newest. `viewer` then looks at the board.
type Back = Int where 0 <= it <= 5
data Step { who: Who, action: Action, back: Back, viewer: Who, show: Filter, search: [Word; 2] }

data Boards { real: State, model: Model }

// There are two editions, of two releases each.
fn release_id(shelf: Shelf) -> ReleaseId {
  ReleaseId { comic, edition: shelf / 2, number: shelf % 2 }
}

fn Boards.new() -> Boards {
  var boards = Boards { real: state.empty_state(), model: Model { releases: [0, 0, 0, 0] } }
  boards.real.comics.put(comic, state.Comic { title: "Comic", blurb: "", color: :red })
  for edition in 0..2 {
    boards.real.editions.put((comic, edition), state.Edition { name: "Books", format: :books })
  }

  for who in Who.all { boards.real.names.put(who.name, Text(who.name)) }
  boards
}

// Takes the step in both, and expects both to allow it or both to refuse it.
fn Boards.take_step(edit self, who: Who, action: Action, back: Int = 0) {
  _ = tasks.sleep(1h)  // The model has no daily limits, and at this pace nobody meets one.
  at = max(@model.posts.size - 1 - back, 0)
  role = if who is :ed { Role.editor } else { Role.member }
  var tx = fake_tx(who.name, model.written_at(@model.posts.size), role.rank())
  var after = copy @real
  new_id = send(edit after, edit tx, @model, action, at) catch _ {
    expect not @model.apply(who, action, at, "")
    return
  }

  expect @model.apply(who, action, at, new_id)
  saved_state.run_rules(@real, after, edit tx)
  expect tx.broken_rule is none
  @real = after
}

// Calls the export that the page would, from a screen that's up to date. Returns a new post's id.
fn send(edit db: State, edit tx: Tx, board: Model, action: Action, at: Int) -> Text {
  id = board.posts.get(at)?.id else ""
  match action {
    :tick(shelf, shown) => {
      reading.set_ticked(
        edit db,
        edit tx,
        release_id(shelf),
        chapters_of(shown else board.releases[shelf]),
      )
    }
    :untick(shelf) => reading.set_ticked(edit db, edit tx, release_id(shelf), none)
    :correct(shelf, mask) =>
      correct(edit db, edit tx, release_id(shelf), board.releases[shelf], mask)
    :begin(word, mask) => {
      gives_away = [Text(notation.nothing)] + picked(mask)
      opening = Opening { title: Text(word.name), body: Text(word.name), gives_away }
      return posts.begin_directly(edit db, edit tx, comic, opening)
    }
    :reply(word, mask) => {
      reply = Reply { body: Text(word.name), gives_away: picked(mask) }
      return posts.reply_directly(edit db, edit tx, comic, id, reply)
    }
    :link(word, mask, to) => {
      reply = Reply { body: board.typed(word, board.pick_post(to)), gives_away: picked(mask) }
      return posts.reply_directly(edit db, edit tx, comic, id, reply)
    }
    :revise(word, mask) => {
      words = case_at(board, at).value.words
      was = Revision { title: words.title, body: words.body }
      change = Edit.of(was, Revision { ..was, body: Text(word.name), gives_away: picked(mask) })
      _ = posts.revise(edit db, edit tx, comic, id, change)
    }
    :delete => posts.delete(edit db, edit tx, id)

    // This names the hidden posts too, which mustn't be marked.
    :open => {
      opening = board.posts[board.opening_of(at)]
      conversations.mark_read(edit db, edit tx, comic, opening.id, board.posts.map(it => it.id))
    }
    :mark_section(edition, section_at) => {
      sections.mark_read(edit db, edit tx, comic, edition, every_section[section_at])
    }
    :report(reason) => reports.set_directly(edit db, edit tx, comic, id, reason)
    :dismiss => reports.dismiss(edit db, edit tx, comic, case_at(board, at))
    :add_chapters(mask) => {
      reports.add_chapters(edit db, edit tx, comic, case_at(board, at), picked(mask))
    }
    :remove => reports.remove_post(edit db, edit tx, comic, case_at(board, at))
  }

  ""
}

fn case_at(board: Model, at: Int) -> Seen<Case> {
  words = board.words(at) else conversations.Words { title: none, body: "gone", is_edited: false }
  Seen.of(Case { id: board.posts[at].id, words, reported_for: board.reported_for(at) })
}

fn correct(edit db: State, edit tx: Tx, id: ReleaseId, was: Mask, now: Mask) {
  typed = picked(now).join(",")
  if was == 0 {
    number = catalog.ReleaseNumber.of(id.number) else panic("it's 0 or 1")
    catalog.add_releases(edit db, edit tx, comic, id.edition, number, typed, none)
  } else if now == 0 {
    shown = catalog.Release {
      number: id.number,
      name: "Volume {id.number}",
      chapters: chapters_of(was),
    }

    catalog.remove_releases(edit db, edit tx, comic, id.edition, Seen<List<catalog.Release>>.of([
      shown,
    ]))
  } else {
    change = Edit<Text>.of(notation.write(chapters_of(was)), typed)
    _ = catalog.correct_release(edit db, edit tx, comic, id.edition, id.number, change)
  }
}

fn Boards.compare_lists(self, who: Who, show: Filter, search: [Word]) {
  listed =
    talk.list(fake_user(who.name), @real, comic, show, search.map(it => it.name).join(" "), 1)
  expected = @model.openings(who, show, search).map(it => @model.summary(who, it))
  expect listed.conversations == expected[..min(expected.size, 20)]
  for counted in listed.counts {
    expect counted.count == @model.openings(who, counted.filter, search).size
  }
}

fn Boards.compare_sections(self, who: Who, edition: Edition, show: Filter, search: [Word]) {
  (user, words) = (fake_user(who.name), search.map(it => it.name).join(" "))
  rows = @model.rows(who, edition)
  expect sections.list(user, @real, comic, edition).rows == rows

  for at, section in every_section {
    found = sections.get(user, @real, comic, edition, section, show, words, 1) catch _ {
      expect not @model.has_section(edition, section)
      continue
    }

    expect @model.has_section(edition, section)
    expected = @model.cards(who, edition, section, show, search)
    expect found.talk.conversations == expected[..min(expected.size, 20)]
    for counted in found.talk.counts {
      expect counted.count == @model.cards(who, edition, section, counted.filter, search).size
    }

    expect found.unread == (rows.first_where(it => it.section == section)?.unread else 0)
    expect found.previous == rows.last_where(it => every_section[..at].has(it.section))?.section
    expect found.next == rows.first_where(it => every_section[at + 1..].has(it.section))?.section
  }

  expect sections.list(user, @real, comic, none).edition == (@model.last_release(who) else 0) / 2
}

fn Boards.compare_links(self, who: Who) {
  user = fake_user(who.name)
  for at, post in @model.posts {
    found = links.in_conversation(user, @real, comic, post.id) catch calls.CallError(refusal) {
      expect refusal.message == state.not_visible().message and @model.opened(who, at).is_empty()
      continue
    }

    expect not @model.opened(who, at).is_empty()
    expect found.sorted_by(it => it.to.id) == @model.links_at(who, at)
  }

  // Few of the steps write a link, so this asks for one to every post.
  ids = @model.posts.map(it => it.id)
  expected = List.filled_by(ids.size, at => @model.link_to(who, at)).filter_map(it => it)
  expect links.to_posts(@real, user, comic, ids).sorted_by(it => it.to.id)
    == expected.sorted_by(it => it.to.id)
}

fn Boards.compare_progress(self, who: Who) {
  progress = reading.progress(fake_user(who.name), @real, comic)
  expect progress.finished == chapters_of(@model.finished(who))
  expect progress.last?.id == @model.last_release(who).map(release_id)
  expect progress.ticked.map(it => it.unconfirmed) == @model.unconfirmed(who).map(chapters_of)
}

fn Boards.compare_the_rest(self, who: Who) {
  user = fake_user(who.name)
  for at, post in @model.posts {
    shown = conversations.get(user, @real, comic, post.id) catch calls.CallError(refusal) {
      expect refusal.message == state.not_visible().message
      List<conversations.Post>()
    }

    expect shown == @model.opened(who, at)
    expect needs.of_each(shown.map(it => (it.depth, it.gives_away)))
      == shown.map(it => @model.needs_of(it.id))
  }

  expect posts.own_hidden(user, @real, comic) == @model.own_hidden(who)

  openings = @model.openings(who, :everything, [])
  gains = openings.map(it => @model.gain(who, it))
  expect unlocked.tally(user, @real, comic) == unlocked.Tally {
    conversations: gains.count(it => it is :conversation),
    replies: gains.sum(it => if it is :replies(count) { count } else { 0 }),
  }

  @compare_progress(who)

  card = copy library.list(user, @real)[0]
  expect card.chapters == picked(@model.listed()).size
  expect card.finished == picked(@model.finished(who)).size
  expect card.conversations == openings.size
  expect card.unread == @model.openings(who, :unread, []).size
}

test "every reply and refusal agrees with the model, after each step" (steps: [Step; 40]) {
  set_time_limit(5m)

  // The releases overlap. Ann and Ed start with all of the chapters, and Bo with two.
  var boards = Boards()
  boards.take_step(:ann, :begin(:cat, 0))
  first_releases: [Mask; 4] = [0b0011, 0b1100, 0b0001, 0b0110]
  for shelf, mask in first_releases { boards.take_step(:ed, :correct(shelf, mask)) }
  for who in Who.all { boards.take_step(who, :tick(0, none)) }
  for who in [Who.ann, Who.ed] { boards.take_step(who, :tick(1, none)) }

  for step in steps {
    boards.take_step(step.who, step.action, back: step.back)
    boards.compare_lists(step.viewer, :everything, [])
    boards.compare_lists(step.viewer, step.show, step.search[..step.back % 3])
    boards.compare_the_rest(step.viewer)
    boards.compare_links(step.viewer)
    for edition in [Edition(0), 1] {
      boards.compare_sections(step.viewer, edition, :everything, [])
      boards.compare_sections(step.viewer, edition, step.show, step.search[..step.back % 3])
    }
  }
}

// The steps above seldom come back to one release, so these are all on the same one.
type ShelfStep = tick(shown: Mask?) | tick_another | untick | list(Mask) | remove

test "what a reader has finished agrees with the model, whatever becomes of a release" (
  steps: [ShelfStep; 20],
) {
  var boards = Boards()
  boards.take_step(:ann, :begin(:cat, 0))
  boards.take_step(:ed, :correct(0, 0b1111))
  boards.take_step(:ed, :correct(1, 0b0001))
  for step in steps {
    match step {
      :tick(shown) => boards.take_step(:bo, :tick(0, shown))
      :tick_another => boards.take_step(:bo, :tick(1, none))
      :untick => boards.take_step(:bo, :untick(0))
      :list(mask) => boards.take_step(:ed, :correct(0, mask))
      :remove => boards.take_step(:ed, :correct(0, 0))
    }

    boards.compare_progress(:bo)
  }
}

// These are all on one of two posts, whose author is Ann. Her edit may leave its words as they are.
type ReportStep = report(Who, state.Reason?) | dismiss | revise(Word, Mask) | add_chapters(Mask)

test "reports agree with the model, whatever is done about them" (
  steps: [(ReportStep, Bool); 24],
  word: Word,
) {
  set_time_limit(5m)
  var boards = Boards()
  boards.take_step(:ann, :begin(:cat, 0))
  boards.take_step(:ann, :reply(:dog, 0))
  boards.take_step(:ed, :correct(0, 0b1111))
  for who in Who.all { boards.take_step(who, :tick(0, none)) }
  for (step, is_on_opening) in steps {
    back = if is_on_opening { 1 } else { 0 }
    match step {
      :report(who, reason) => boards.take_step(who, :report(reason), back: back)
      :dismiss => boards.take_step(:ed, :dismiss, back: back)
      :revise(body, more) => boards.take_step(:ann, :revise(body, more), back: back)
      :add_chapters(more) => boards.take_step(:ed, :add_chapters(more), back: back)
    }

    for who in Who.all { boards.compare_the_rest(who) }
    boards.compare_lists(:bo, :everything, [word])
  }
}
