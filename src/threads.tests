// A second, smaller model, of SPEC.md alone. It adds two things to the one in model.tests.
// - That one gets to a board by steps, many of which are refused. This one draws a whole board at
//   once, so it can have more posts, longer chains of replies and more than a page of them.
// - That one shares the server's rule for what's unlocked. This one also goes by what a reader
//   would notice, which is how the list differs before and after their last tick.
import server/backend { fake_user }
import server/saved_state { fake_tx }
import ../share/chapters { Chapter, Chapters, Strand }
import ./conversations
import ./talk
import ./unlocked

// There are few chapters and releases, so that they often overlap.
type Few = Int where 0 <= it <= 2
data Pick { strand: Strand, number: Few }

// `parent` counts back from the post itself, and 0 starts a conversation.
data ModelPost { parent: Few, gives_away: Pick?, is_deleted: Bool }

data Model { releases: [List<Pick>; 3], ticks: List<Few>, posts: List<ModelPost> }

fn Model.parent_of(self, at: Int) -> Int? {
  back = @posts[at].parent
  if back == 0 or back > at { none } else { at - back }
}

fn Model.opening_of(self, at: Int) -> Int { @opening_of(@parent_of(at) else return at) }

fn Model.is_shown(self, at: Int, ticks: [Few]) -> Bool {
  if @posts[at].gives_away is some(pick) and not ticks.any(it => @releases[it].has(pick)) {
    return false
  }

  @is_shown(@parent_of(at) else return true, ticks)
}

// Returns the positions of the posts that have words, and that someone with these ticks is shown.
fn Model.readable(self, ticks: [Few]) -> List<Int> {
  var found = List<Int>()
  for at, post in @posts {
    if not post.is_deleted and @is_shown(at, ticks) { found.push(at) }
  }

  found
}

// A release that's ticked twice keeps its first turn.
fn Model.ticks_before_last(self) -> List<Few> {
  var distinct_ticks = List<Few>()
  for tick in @ticks {
    if not distinct_ticks.has(tick) { distinct_ticks.push(tick) }
  }

  _ = distinct_ticks.pop()
  distinct_ticks
}

fn chapters_of(picks: [Pick]) -> Chapters {
  chapters.joined(picks.map(it => Chapter { strand: it.strand, number: it.number }.span()))
}

// Each release is in an edition of its own. Ann has read everything and writes the posts, and Bo
// makes the model's ticks.
fn Model.build(self) -> State {
  var db = state.empty_state()
  (ann, bo) = (fake_tx("ann", Moment.epoch()), fake_tx("bo", Moment.epoch()))
  db.comics.put(1, state.Comic { title: "Comic", blurb: "", color: :red })
  whole =
    chapters_of(Strand.all.flat_map(strand => [0, 1, 2].map(number => Pick { strand, number })))
  db.releases.put((1, 3, 1), state.Release { chapters: copy whole })
  db.tick(ann, 1, [(3, 1, whole)])
  for at, picks in @releases {
    db.releases.put((1, at, 1), state.Release { chapters: chapters_of(picks) })
  }

  for at in @ticks { db.tick(bo, 1, [(Int(at), 1, chapters_of(@releases[at]))]) }

  author = db.reader(fake_user("ann"), 1)
  for at, post in @posts {
    declared = if post.gives_away is some(pick) { chapters_of([pick]) } else { Chapters {} }
    words = state.Words { title: "Title", body: "Body" }
    db.add_post(ann, author, "{at}", @parent_of(at).map(it => "{it}"), words, declared)
  }

  for at, post in @posts {
    if post.is_deleted { db.delete_own_post(ann, "{at}") }
  }

  db
}

test "lists, counts, conversations and what's unlocked agree with the model" (model: Model) {
  (db, bo) = (model.build(), fake_user("bo"))
  readable = model.readable(model.ticks)
  earlier = model.readable(model.ticks_before_last())

  var openings = List<Int>()
  for at in readable.reversed() {
    if not openings.has(model.opening_of(at)) { openings.push(model.opening_of(at)) }
  }

  listed = talk.list(bo, db, 1, :everything, "", 1)
  expect listed.counts[0].count == openings.size
  for place, summary in listed.conversations {
    opening = openings[place]
    own = readable.filter(at => model.opening_of(at) == opening)
    unlocked = own.filter(at => not earlier.has(at))
    expect summary.id == "{opening}" and summary.reply_count == own.count(at => at != opening)
    expect (summary.gain is :nothing) == unlocked.is_empty()

    shown = conversations.get(bo, db, 1, summary.id).filter(post => post.words is not none)
    expect positions(shown) == own and positions(shown.filter(post => post.is_unlocked)) == unlocked
  }
}

test "the unlocked conversations are just those that the last release brought into the list" (
  model: Model,
) {
  // Drawn releases seldom have a post's chapter, so this one has them all.
  var after = Model { ..model, ticks: model.ticks.filter(it => it != 0) }
  after.releases[0] = model.posts.filter_map(it => it.gives_away)
  earlier = listed_in(after.build()).map(it => it.id)
  after.ticks.push(0)

  db = after.build()
  for summary in listed_in(db) {
    expect (summary.gain is :conversation) == not earlier.has(summary.id)
  }

  expect unlocked.tally(fake_user("bo"), db, 1).conversations == listed_in(db).size - earlier.size
}

fn listed_in(db: State) -> List<talk.Summary> {
  bo = fake_user("bo")
  pages = List.filled_by(talk.list(bo, db, 1, :everything, "", 1).page_count, at => at + 1)
  pages.flat_map(page => talk.list(bo, db, 1, :everything, "", page).conversations)
}

fn positions(posts: [conversations.Post]) -> List<Int> {
  posts.map(post => post.id.to_int() else panic("an id here is a position")).sorted()
}
