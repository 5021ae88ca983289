// Who may see and do what. Queries and mutations only get posts and ticks through this module. The
// catalog's tables are public, so each mutation that changes them has to call `check_editor`
// itself.
part of state

// ## The catalog
// Every member may read it, and editors keep it.

pub fn is_editor(user: User) -> Bool { user.role >= Role.editor.rank() }

pub fn check_editor(rank: Int) {
  if rank < Role.editor.rank() { fail calls.forbidden("Only editors can do that.") }
}

pub fn State.comic(self, id: Int) -> Comic {
  @comics.get(id) else fail calls.not_found("There's no such comic.")
}

pub fn State.edition(self, comic: Int, id: Int) -> Edition {
  @editions.get((comic, id)) else fail calls.not_found("An editor has removed that edition.")
}

pub fn State.release(self, key: ReleaseKey) -> Release {
  @releases.get(key) else fail calls.not_found("An editor has removed that issue or volume.")
}

// This looks only at the catalog, so a section whose posts are all hidden is like one with none.
pub fn State.check_section(self, comic: Int, edition: Int, section: Section) {
  if not @editions.has((comic, edition)) {
    fail calls.not_found("That edition isn't in the catalog.")
  }

  if section is :release(number) and not @releases.has((comic, edition, number)) {
    fail calls.not_found("That issue or volume isn't in the catalog.")
  }
}

// ## Readers

// A caller, and how far they've got in one comic. Only this module can make one, so a query can't
// ask as someone else, or as someone who has read more.
pub check Reader {
  id: Text,
  pub readonly comic: Int,
  pub readonly finished: Chapters,
  finished_before: Chapters,  // What they'd have finished without their last release.
}

pub fn State.reader(self, user: User, comic: Int) -> Reader {
  claim succeeds == @comics.has(comic)
  claim if succeeds { @is_reader(result, user.id, comic) }

  @reader_with_id(user.id, comic)
}

// A mutation uses this in place of `reader`, since the rules know their caller only by `tx`.
pub fn State.writer(self, tx: saved_state.Tx, comic: Int) -> Reader {
  claim succeeds == @comics.has(comic)
  claim if succeeds { @is_reader(result, tx.user_id, comic) }

  @reader_with_id(tx.user_id, comic)
}

fn State.reader_with_id(self, id: Text, comic: Int) -> Reader {
  _ = @comic(comic)
  ticked = @finished_releases(id, comic)
  Reader { id, comic, finished: chapters_in(ticked), finished_before: before_last(ticked) }
}

// A release that only repeats chapters from another edition unlocks nothing.
fn before_last(ticked: [FinishedRelease]) -> Chapters {
  var earlier = ticked.sorted_by(it => it.turn)
  _ = earlier.pop()
  chapters_in(earlier)
}

spec fn State.is_reader(self, reader: Reader, id: Text, comic: Int) -> Bool {
  reader.id == id
    and reader.comic == comic
    and reader.finished.is_tidy()
    and (every chapter: Chapter {
      reader.finished.has(chapter) == @has_finished(id, comic, chapter)
    })
}

// Returns the releases that the reader has ticked, in the order in which they did so.
pub fn State.finished_in_order(self, reader: Reader) -> List<FinishedRelease> {
  @finished_releases(reader.id, reader.comic).sorted_by(it => it.turn)
}

// ## Posts
// Whatever is shown about posts starts from one of these, so a hidden one can't get into a preview
// or a count. Being an editor, or the author, makes no difference.

// A post that a reader may see. This has no `number`, since that counts the hidden posts too. Nor
// does it have any chapters, since a list holds all of a comic's posts, and a set can be large.
pub check VisiblePost {
  pub readonly id: Text,
  pub readonly conversation: Text,
  pub readonly parent: Text?,
  author_id: Text,
  pub readonly written_at: Moment,
  pub readonly is_unlocked: Bool,  // It would be hidden without the reader's last release.
}

pub fn VisiblePost.is_by(self, reader: Reader) -> Bool { @author_id == reader.id }

// Returns the comic's posts that the reader may see, oldest first.
pub fn State.visible_posts(self, reader: Reader) -> List<VisiblePost> {
  claim @is_safe_for(reader, result)
  claim if @is_valid() {
    @have_true_unlocked_flags(reader, result) and @is_oldest_first(result)
  }

  claim if @is_valid() {
    every id: Text { has_post(result, id) == @may_see(reader, id) }
  }

  @visible_among(reader, @ids_in_comic(reader.comic))
}

// The same for one conversation. It's empty if that's hidden, just as if it didn't exist.
pub fn State.visible_in(self, reader: Reader, conversation: Str) -> List<VisiblePost> {
  claim @is_safe_for(reader, result)
  claim if @is_valid() {
    @have_true_unlocked_flags(reader, result) and @is_oldest_first(result)
  }

  claim if @is_valid() {
    every id: Text {
      has_post(result, id)
        == (@may_see(reader, id) and @posts.row(id)?.conversation == conversation)
    }
  }

  @visible_among(reader, @ids_in_conversation(conversation))
}

// Replies, edits and reports all find their post here.
pub fn State.visible_post(self, reader: Reader, id: Str) -> VisiblePost {
  claim if @is_valid() { succeeds == @may_see(reader, id) }
  claim if succeeds {
    result.id == id and @posts.row(id) is some(post) and result.is_of(post)
  }

  claim if succeeds and @is_valid() { @has_true_unlocked_flag(reader, result) }

  conversation = @posts.get(id)?.conversation else fail not_visible()
  @visible_in(reader, conversation).first_where(it => it.id == id) else fail not_visible()
}

// Returns the conversation of each of those posts that the reader may see. It walks each
// conversation only once.
pub fn State.conversations_of(self, reader: Reader, ids: [Text]) -> List<Text> {
  claim if @is_valid() {
    result == ids.filter(id => @may_see(reader, id)).map(id => @conversation_of(id))
  }

  var walked = Set<Text>(), shown = Set<Text>(), found = List<Text>()
  for done, id in ids {
    invariant if @is_valid() {
      (every other: Text {
        shown.has(other) == (@may_see(reader, other) and walked.has(@conversation_of(other)))
      }) and found == ids[..done].filter(it => @may_see(reader, it)).map(it => @conversation_of(it))
    }

    conversation = @posts.read(id, post => post.conversation) else continue
    if not walked.has(conversation) {
      walked.add(conversation)
      shown.extend(@visible_in(reader, conversation).map(it => it.id))
    }

    if shown.has(id) { found.push(conversation) }
  }

  found
}

pub spec fn State.conversation_of(self, id: Text) -> Text { @posts.row(id)?.conversation else "" }

pub spec fn State.is_opening(self, id: Text) -> Bool {
  @posts.row(id) is some(post) and post.parent is none
}

// This is the one answer for a post that's hidden and for one that doesn't exist.
pub fn not_visible() -> calls.CallError {
  calls.not_found("That post doesn't exist, or it needs chapters that you haven't ticked.")
}

// Returns the chapters that were declared on the post itself.
pub fn State.given_away_by(self, visible: VisiblePost) -> Chapters {
  @posts.get(visible.id)?.gives_away else panic("a post is never removed")
}

// Returns what the post gives away, with all that it inherits.
pub fn State.needs_of(self, visible: VisiblePost) -> Chapters {
  claim if @is_valid() {
    every chapter: Chapter { result.has(chapter) == @depends_on(visible.id, chapter) }
  }

  var spans = List<chapters.Span>(), next: Text? = visible.id
  while next is some(id) {
    invariant if @is_valid() {
      every chapter: Chapter {
        @depends_on(visible.id, chapter)
          == (spans.any(it => it.has(chapter))
            or (next is some(rest) and @depends_on(rest, chapter)))
      }
    }

    post = @posts.get(id) else panic("a post is never removed")
    spans.extend(post.gives_away.spans)
    next = post.parent
  }

  chapters.joined(spans)
}

pub fn State.words_of(self, visible: VisiblePost) -> Words? { @words.get(visible.id) }

pub fn State.is_deleted(self, visible: VisiblePost) -> Bool { not @words.has(visible.id) }

// Returns the words of a post that someone wants to answer or act on.
pub fn State.current_words(self, visible: VisiblePost) -> Words {
  @words_of(visible) else fail calls.invalid("That post has been deleted.")
}

// A deleted post no longer says whose it was.
pub fn State.author_of(self, visible: VisiblePost) -> Text {
  if @is_deleted(visible) { return "a deleted post" }
  @names.get(visible.author_id) else ""
}

// Returns what the post stands reported for. It doesn't say by whom, or by how many.
pub fn State.reported_for(self, visible: VisiblePost) -> List<Reason> {
  claim identical(result, Reason.all.filter(reason => @is_reported_for(visible.id, reason)))

  if @reports.count_under(visible.id) == 0 or @is_deleted(visible) { return [] }
  given = @reports.all().under(visible.id).values()
  prove every reason: Reason {
    given.any(it => it.reason == reason) == @is_reported_for(visible.id, reason)
  }

  Reason.all.filter(reason => given.any(it => it.reason == reason))
}

pub spec fn State.is_reported_for(self, id: Text, reason: Reason) -> Bool {
  @words.row(id) is not none
    and (any key: (Text, Text) { key.0 == id and @reports.row(key)?.reason == reason })
}

pub data Reporter { name: Text, reason: Reason }

// Returns who made each open report on the post, or nobody unless `user` is an editor.
pub fn State.reporters_of(self, user: User, visible: VisiblePost) -> List<Reporter> {
  if not is_editor(user) or @is_deleted(visible) { return [] }
  @reports_on(visible.id)
    .map(((key, report)) => Reporter { name: @names.get(key.1) else "", reason: report.reason })
}

fn State.reports_on(self, id: Text) -> List<((Text, Text), Report)> {
  claim every (key, report) in result { key.0 == id and @reports.row(key) == report }
  claim every reporter: Text {
    if @reports.row((id, reporter)) is some(report) { result.has(((id, reporter), report)) }
  }

  claim result.strictly_sorted((a, b) => a.0 < b.0)

  @reports.all().under(id).to_list()
}

pub fn State.has_reported(self, reader: Reader, visible: VisiblePost) -> Bool {
  @reports.has((visible.id, reader.id))
}

pub fn State.is_report_dismissed(self, reader: Reader, visible: VisiblePost) -> Bool {
  @dismissed.has((visible.id, reader.id))
}

// Editors have no way round the rule, so they only deal with posts that they can see.
pub fn State.post_to_moderate(self, tx: saved_state.Tx, comic: Int, id: Str) -> VisiblePost {
  check_editor(tx.role)
  @visible_post(@writer(tx, comic), id)
}

pub fn State.post_to_revise(self, reader: Reader, id: Str) -> VisiblePost {
  visible = @visible_post(reader, id)
  if not visible.is_by(reader) { fail calls.forbidden("Only its author can edit a post.") }
  visible
}

// What an author may know of a post that's hidden from them: enough to pick it out and delete it.
// It leaves out what the post inherits, since that comes from other people's.
pub data OwnHiddenPost { key id: Text, written_at: Moment, gives_away: Chapters }

pub fn State.own_hidden_posts(self, reader: Reader) -> List<OwnHiddenPost> {
  claim every own in result {
    @posts.row(own.id) is some(post)
      and post.author_id == reader.id
      and own.written_at == post.written_at
      and own.gives_away == post.gives_away
  }

  shown = Set.of(@visible_posts(reader).map(it => it.id))
  @ids_in_comic(reader.comic).filter_map(id => {
    post = @posts.get(id) else panic("a post is never removed")
    if post.author_id != reader.id or shown.has(id) or not @words.has(id) { return none }
    OwnHiddenPost { id, written_at: post.written_at, gives_away: post.gives_away }
  })
}

// This finds a hidden post too, so the answer for someone else's is the same as for none at all.
fn State.own_post(self, tx: saved_state.Tx, id: Str) -> Post {
  if @posts.get(id) is some(post) and post.author_id == tx.user_id { return post }
  fail calls.not_found("That isn't one of your posts.")
}
