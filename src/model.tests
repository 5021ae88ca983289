// A slow, plain model of the whole board, written from SPEC.md and NOTES.md. It shares no logic
// with the server. routes.tests takes generated steps in both, and compares what each member is
// sent.
import ../share/addresses { Target }
import ../share/chapters { Chapters }
import ../share/filtering { Filter }
import ../share/needs { Needs }
import ../share/notation { ch }
import ../share/placing { Section }
import ./conversations
import ./links { Link }
import ./sections { Row }
import ./state { OwnHiddenPost, Reason }
import ./talk { Preview, Summary }
import ./unlocked { Gain }

// Everything is drawn from a few values, so that steps often meet. Only Ed is an editor.
pub type Who = ann | bo | ed
pub type Word = cat | dog | owl
pub type Shelf = Int where 0 <= it <= 3  // One of four releases.

// A set of chapters, with a bit for each of these.
pub type Mask = u8 where it <= 15
const chapter_names: List<Text> = ["1", "2", "3", "S1"]

pub fn picked(mask: Mask) -> List<Text> {
  [0, 1, 2, 3].filter(bit => ((mask >> bit) & 1) == 1).map(bit => chapter_names[bit])
}

pub fn chapters_of(mask: Mask) -> Chapters { ch(picked(mask).join(",")) }

fn includes(set: Mask, part: Mask) -> Bool { (set & part) == part }

pub type Action =
  | tick(Shelf, shown: Mask?)  // With none, the reader's screen is up to date.
  | untick(Shelf)
  | correct(Shelf, Mask)  // With no chapters, this removes the release.
  | begin(Word, Mask)
  | reply(Word, Mask)
  | link(Word, Mask, to: u8)  // A reply that also has the address of any earlier post.
  | revise(Word, Mask)
  | delete
  | open
  | mark_section(Edition, SectionAt)
  | report(Reason?)
  | dismiss
  | add_chapters(Mask)
  | remove

data Tick { who: Who, shelf: Shelf, chapters: Mask }

pub data Post {
  id: Text,
  parent: Int?,
  author: Who,
  chapters: Mask,
  title: Word?,
  body: Word?,          // This is none once it's deleted.
  linked: Int? = none,  // The post whose address follows that word.
  is_edited: Bool = false,
  reports: Map<Who, Reason> = Map(),
  dismissed: Set<Who> = Set(),  // Whose reports were dismissed since its words last changed.
  read_by: Set<Who> = Set(),
}

// Posts and ticks are oldest first, and a post is known by its position.
pub data Model { releases: List<Mask>, ticks: List<Tick> = [], posts: List<Post> = [] }

pub fn written_at(at: Int) -> Moment { Moment.epoch() + 1s * at }

// ## Who sees what

fn Model.counted_ticks(self, who: Who) -> List<Tick> {
  @ticks.filter(it => it.who == who and @releases[it.shelf] != 0)
}

fn Model.read_in(self, ticks: [Tick]) -> Mask {
  var all: Mask = 0
  for tick in ticks { all = all | (tick.chapters & @releases[tick.shelf]) }
  all
}

pub fn Model.finished(self, who: Who) -> Mask { @read_in(@counted_ticks(who)) }

pub fn Model.last_release(self, who: Who) -> Shelf? { @counted_ticks(who).last()?.shelf }

// Returns what the shelf asks about for each ticked release.
pub fn Model.unconfirmed(self, who: Who) -> List<Mask> {
  @counted_ticks(who).map(it => @releases[it.shelf] & ~it.chapters)
}

pub fn Model.listed(self) -> Mask { @releases[0] | @releases[1] | @releases[2] | @releases[3] }

fn Model.needs(self, at: Int) -> Mask {
  @posts[at].chapters | @needs(@posts[at].parent else return @posts[at].chapters)
}

pub fn Model.opening_of(self, at: Int) -> Int { @opening_of(@posts[at].parent else return at) }

fn Model.may_see(self, who: Who, at: Int) -> Bool { includes(@finished(who), @needs(at)) }

fn Model.can_read(self, who: Who, at: Int) -> Bool {
  @may_see(who, at) and @posts[at].body is not none
}

fn Model.is_unlocked(self, who: Who, at: Int) -> Bool {
  var ticks = @counted_ticks(who)
  _ = ticks.pop()
  not includes(@read_in(ticks), @needs(at))
}

fn Model.is_unread(self, who: Who, at: Int) -> Bool {
  @can_read(who, at) and @posts[at].author != who and not @posts[at].read_by.has(who)
}

pub fn Model.reported_for(self, at: Int) -> List<Reason> {
  if @posts[at].body is none { return [] }
  Reason.all.filter(reason => @posts[at].reports.any((_, given) => given == reason))
}

fn Model.positions(self) -> List<Int> { List.filled_by(@posts.size, at => at) }

// ## Sections

// An edition has two of the four releases, which are numbered 0 and 1.
pub type Edition = Int where 0 <= it <= 1
pub type SectionAt = Int where 0 <= it <= 3
pub const every_section: List<Section> = [:no_spoilers, :release(0), :release(1), :not_in_edition]

fn Model.section_of(self, edition: Edition, at: Int) -> Section {
  (first, second) = (@releases[edition * 2], @releases[edition * 2 + 1])
  if @needs(at) == 0 { return :no_spoilers }
  if includes(first, @needs(at)) { return :release(0) }
  if includes(first | second, @needs(at)) { :release(1) } else { :not_in_edition }
}

fn Model.posts_in(self, who: Who, edition: Edition, section: Section) -> List<Int> {
  @positions().filter(at => @can_read(who, at) and @section_of(edition, at) == section)
}

pub fn Model.rows(self, who: Who, edition: Edition) -> List<Row> {
  every_section.filter_map(section => {
    own = @posts_in(who, edition, section)
    if own.is_empty() { return none }
    Row {
      section,
      conversations: @positions().count(opening => own.any(at => @opening_of(at) == opening)),
      posts: own.size,
      unread: own.count(at => @is_unread(who, at)),
    }
  })
}

pub fn Model.has_section(self, edition: Edition, section: Section) -> Bool {
  if section is :release(number) { @releases[edition * 2 + number] != 0 } else { true }
}

// Returns a card for each conversation, at the first of its posts that's in the section.
pub fn Model.cards(
  self,
  who: Who,
  edition: Edition,
  section: Section,
  filter: Filter,
  search: [Word],
) -> List<Summary> {
  all = @posts_in(who, edition, section)
  all.filter_map(first => {
    own = all.filter(at => @opening_of(at) == @opening_of(first))
    is_listed = own[0] == first
      and own.any(at => search.all(word => @is_found_by(at, word)))
      and own.any(at => @passes(who, at, filter))
    if is_listed { @card(who, @opening_of(first), own) } else { none }
  })
}

// ## Steps

// Returns whether the action is allowed. It's on the post `at`, and a new post gets `new_id`.
pub fn Model.apply(edit self, who: Who, action: Action, at: Int, new_id: Text) -> Bool {
  may_moderate = who is :ed and at < @posts.size and @can_read(who, at)
  match action {
    :tick(shelf, shown) => {
      if @releases[shelf] == 0 { return false }
      @tick(Tick { who, shelf, chapters: @releases[shelf] & (shown else 15) })
    }
    :untick(shelf) => @ticks.retain(it => it.who != who or it.shelf != shelf)
    :correct(shelf, chapters) => {
      if who is not :ed or (chapters == 0 and @releases[shelf] == 0) { return false }
      @releases[shelf] = chapters
      for edit tick in @ticks {
        if tick.shelf == shelf and chapters != 0 { tick.chapters = tick.chapters & chapters }
      }
    }
    :begin(word, chapters) => {
      if not includes(@finished(who), chapters) { return false }
      @posts.push(Post { id: new_id, parent: none, author: who, chapters, title: word, body: word })
    }
    :reply(word, chapters) => {
      if not @can_read(who, at) or not includes(@finished(who), chapters) { return false }
      @posts.push(Post { id: new_id, parent: at, author: who, chapters, title: none, body: word })
    }
    :link(word, chapters, to) => {
      linked = @pick_post(to)
      if not @apply(who, :reply(word, chapters), at, new_id) { return false }
      @posts[@posts.size - 1].linked = linked
    }
    :revise(word, more) => {
      if @posts[at].author != who or not @can_read(who, at) { return false }
      if not includes(@finished(who), more) { return false }
      edit post = @posts[at]
      if post.body != word or post.linked is not none {
        (post.is_edited, post.dismissed) = (true, Set())
      }

      (post.body, post.linked, post.chapters) = (word, none, post.chapters | more)
    }
    :delete => {
      if @posts[at].author != who { return false }
      @posts[at].body = none
    }
    :open => for other in @positions() {
      if @opening_of(other) == @opening_of(at) and @may_see(who, other) {
        @posts[other].read_by.add(who)
      }
    }
    :mark_section(edition, section_at) => {
      section = every_section[section_at]
      if not @has_section(edition, section) { return false }
      for other in @posts_in(who, edition, section) { @posts[other].read_by.add(who) }
    }
    :report(reason) => {
      if not @can_read(who, at) { return false }
      if reason is not none and @posts[at].dismissed.has(who) { return false }
      @posts[at].reports.retain((reporter, _) => reporter != who)
      if reason is some(given) { @posts[at].reports[who] = given }
    }
    :dismiss | :remove => {
      if not may_moderate { return false }
      if action is :remove {
        @posts[at].body = none
      } else {
        for reporter in @posts[at].reports.keys() { @posts[at].dismissed.add(reporter) }
      }

      @posts[at].reports = Map()
    }
    :add_chapters(more) => {
      if not may_moderate or includes(@needs(at), more) or not includes(@listed(), more) {
        return false
      }

      @posts[at].chapters = @posts[at].chapters | more
      @posts[at].reports.retain((_, reason) => reason is not :spoiler)
    }
  }

  true
}

// Ticking a release again only adds to its chapters, and only makes it the last if it adds any.
fn Model.tick(edit self, take tick: Tick) {
  if @ticks.find_where(it => it.who == tick.who and it.shelf == tick.shelf) is some(at) {
    if includes(@ticks[at].chapters, tick.chapters) { return }
    tick.chapters = tick.chapters | @ticks[at].chapters
    @ticks.remove(at)
  }

  @ticks.push(tick)
}

// ## What a member is sent

fn Model.readable_in(self, who: Who, opening: Int) -> List<Int> {
  @positions().filter(at => @opening_of(at) == opening and @can_read(who, at))
}

// Returns the conversations' opening posts, starting with the one that has the newest post.
pub fn Model.openings(self, who: Who, filter: Filter, search: [Word]) -> List<Int> {
  found = @positions().filter(opening => {
    own = @readable_in(who, opening)
    own.any(at => search.all(word => @is_found_by(at, word)))
      and own.any(at => @passes(who, at, filter))
  })

  found.sorted_by(opening => 0 - (@readable_in(who, opening).last() else 0))
}

fn Model.is_found_by(self, at: Int, word: Word) -> Bool {
  @reported_for(at).is_empty() and (@posts[at].title == word or @posts[at].body == word)
}

fn Model.passes(self, who: Who, at: Int, filter: Filter) -> Bool {
  match filter {
    :everything => true
    :unlocked => @is_unlocked(who, at)
    :unread => @is_unread(who, at)
    :own => @posts[at].author == who
    :reported => not @reported_for(at).is_empty()
  }
}

pub fn Model.summary(self, who: Who, opening: Int) -> Summary {
  @card(who, opening, @readable_in(who, opening))
}

// `own` has the posts that the card goes by.
fn Model.card(self, who: Who, opening: Int, own: [Int]) -> Summary {
  post = @posts[opening]
  replies = own.filter(at => at != opening)
  Summary {
    id: post.id,
    title: @title(opening),
    needs: chapters_of(post.chapters),
    opening: @preview(opening),
    reply_count: replies.size,
    latest_reply: replies.filter_map(at => @preview(at)).last(),
    gain: @gain_among(who, own),
    unread_count: own.count(at => @is_unread(who, at)),
    post_count: own.size,
    unlocked_count: own.count(at => @is_unlocked(who, at)),
  }
}

fn Model.title(self, opening: Int) -> Text {
  if not @reported_for(opening).is_empty() { return "Reported post" }
  @words(opening)?.title else "Deleted post"
}

pub fn Model.gain(self, who: Who, opening: Int) -> Gain {
  @gain_among(who, @readable_in(who, opening))
}

fn Model.gain_among(self, who: Who, own: [Int]) -> Gain {
  count = own.count(at => @is_unlocked(who, at))
  if count == 0 { return :nothing }
  if count == own.size { :conversation } else { :replies(count) }
}

fn Model.preview(self, at: Int) -> Preview? {
  body = try @words(at)?.body
  if not @reported_for(at).is_empty() { return none }
  Preview { author: @author(at), written_at: written_at(at), excerpt: body }
}

fn Model.author(self, at: Int) -> Text {
  if @posts[at].body is none { "a deleted post" } else { @posts[at].author.name }
}

pub fn Model.words(self, at: Int) -> conversations.Words? {
  post = @posts[at]
  body = try post.body
  conversations.Words {
    title: post.title.map(it => Text(it.name)),
    body: @typed(body, post.linked),
    is_edited: post.is_edited,
  }
}

// Returns what the post's address shows, which is nothing if it's refused.
pub fn Model.opened(self, who: Who, at: Int) -> List<conversations.Post> {
  if @posts[at].parent is not none and not @can_read(who, at) { return [] }
  @drawn(who, @opening_of(at))
}

// Returns the post and all that's drawn under it, or nothing if it isn't drawn.
fn Model.drawn(self, who: Who, at: Int, depth: Int = 0) -> List<conversations.Post> {
  post = @posts[at]
  replies = @positions().filter(it => @posts[it].parent == at)
  below = replies.flat_map(it => @drawn(who, it, depth: depth + 1))
  if not @can_read(who, at) and below.is_empty() { return [] }
  own = conversations.Post {
    id: post.id,
    depth,
    parent_author: post.parent.map(it => @author(it)),
    author: @author(at),
    is_own: post.author == who,
    written_at: written_at(at),
    words: @words(at),
    gives_away: chapters_of(post.chapters),
    is_unlocked: @is_unlocked(who, at),
    is_unread: @is_unread(who, at),
    reported_for: @reported_for(at),
    reporters: [],  // To a query that a test calls directly, nobody is an editor.
    has_own_report: post.reports.has(who),
    is_own_report_dismissed: post.dismissed.has(who),
  }

  [own] + below
}

// Returns what the page should say that the post needs.
pub fn Model.needs_of(self, id: Str) -> Needs {
  at = @posts.find_where(it => it.id == id) else panic("it's been written")
  is_inherited = @posts[at].parent is some(parent) and @needs(parent) == @needs(at)
  Needs { chapters: chapters_of(@needs(at)), is_inherited }
}

pub fn Model.own_hidden(self, who: Who) -> List<OwnHiddenPost> {
  @positions().filter_map(at => {
    post = @posts[at]
    if post.author != who or post.body is none or @may_see(who, at) { return none }
    OwnHiddenPost {
      id: post.id,
      written_at: written_at(at),
      gives_away: chapters_of(post.chapters),
    }
  })
}

// ## Links

pub fn Model.pick_post(self, number: u8) -> Int { Int(number) % @posts.size }

pub fn Model.typed(self, word: Word, linked: Int?) -> Text {
  at = linked else return word.name
  "{word.name} (https://board.example/comics/1/talk/{@posts[at].id})."
}

// Returns none if the post's address stays plain text.
pub fn Model.link_to(self, who: Who, at: Int) -> Link? {
  (post, title) = (@posts[at], @title(@opening_of(at)))
  to = Target { comic: 1, id: post.id }
  if post.parent is none {
    return if @readable_in(who, at).is_empty() { none } else { Link { to, label: title } }
  }

  if @can_read(who, at) {
    Link { to, label: "{post.author.name}'s reply in {title}" }
  } else {
    none
  }
}

// Returns the links in the conversation that the post's address shows, by id.
pub fn Model.links_at(self, who: Who, at: Int) -> List<Link> {
  if @opened(who, at).is_empty() { return [] }
  own = @readable_in(who, @opening_of(at))
  linked = @positions().filter(other => own.any(it => @posts[it].linked == other))
  linked.filter_map(it => @link_to(who, it)).sorted_by(it => it.to.id)
}
