// The rules that every change has to follow, whichever mutation or sign-up made it. If one is
// broken, nothing is saved. `stet prove` shows that no mutation breaks any of them.
//
// A rule takes two lines. `keeps_rule` checks it at every save, and `proved require` has each
// mutation prove it. Only the tests that break a rule on purpose skip proofs, as package.stet says.
part of state

pub State is saved_state.Stored {
  keeps_members = true
  keeps_jobs = true
  staff_role = Role.admin.rank()  // The lowest rank for an export that takes `Staff`.

  fn rules(before: State, after: State, edit tx: saved_state.Tx) {
    // A new table won't compile until it's listed here. Give it a rule in one of the groups below.
    State {
      names: _,
      comics: _,
      editions: _,
      releases: _,
      earlier_listings: _,
      last_catalog_id: _,
      ticks: _,
      posts: _,
      words: _,
      read_marks: _,
      reports: _,
      dismissed: _,
    } = after

    keep_name_rules(before, after, edit tx)
    keep_catalog_rules(before, after, edit tx)
    keep_reading_rules(before, after, edit tx)
    keep_authorship_rules(before, after, edit tx)
    keep_structure_rules(before, after, edit tx)
    keep_report_rules(before, after, edit tx)
    keep_hidden_post_rules(before, after, edit tx)

    // These two speak of all the rows, so they're only proved here. `invariants` checks the first.
    if not tx.skips_proof {
      proved require if before.is_valid() { after.is_valid() }
      proved require if before.has_timely_ticks() {
        after.has_timely_ticks() and after.finishes_nothing_unasked(before)
      }
    }
  }

  // A start runs this on all of the rows too, so it covers those that another release saved.
  fn invariants(before: State, after: State, edit checks: saved_state.Checks) {
    are_in_place = if before.posts.size() == 0 {
      after.are_all_in_place()
    } else {
      after.posts.all_changes(
        before.posts,
        (id, _, now) => after.is_in_place(id, now else return false),
      )
    }

    checks.guard_rule("a post has its own number, and comes after its parent", are_in_place)

    // The proof for a start, which adds all of the saved posts, needs the first of these as a step
    // toward the second.
    proved require if checks.have_passed() and after.posts.size() > before.posts.size() {
      are_in_place
    }

    proved require if before.is_valid() and checks.have_passed() { after.is_valid() }
  }
}

// ## The rules for a change

fn keep_name_rules(before: State, after: State, edit tx: saved_state.Tx) {
  only_own_name =
    after.names.all_changes(before.names, (member_id, _, _) => member_id == tx.user_id)
  kept_names = tx.keeps_rule(
    "only an admin can set someone else's name",
    only_own_name or tx.role >= Role.admin.rank(),
  )
  proved require kept_names

  only_free_names = after.names.all_changes(before.names, (member_id, was, now) => {
    name = now else return true

    // Keeping a name goes by `name_key`, and having another's by `key_of`. naming.stet says why.
    if was is some(earlier) and unicode.name_key(earlier) == unicode.name_key(name) { return true }

    // Only at startup is an account added by an admin who is that account.
    key = naming.key_of(name)
    if key == naming.key_of(admin_name) {
      return was is none and member_id == tx.user_id and tx.role >= Role.admin.rank()
    }

    is_readable = not key.is_empty() and not naming.has_direction_control(name)
    is_readable and after.names.count_by(it => it.name, key) == 1
  })

  kept_free_names =
    tx.keeps_rule("nobody new gets another's name, or an unreadable one", only_free_names)
  proved require kept_free_names
}

fn keep_catalog_rules(before: State, after: State, edit tx: saved_state.Tx) {
  is_editor = tx.role >= Role.editor.rank()
  is_same_catalog = after.comics.all_changes(before.comics, (_, _, _) => false)
    and after.editions.all_changes(before.editions, (_, _, _) => false)
    and after.releases.all_changes(before.releases, (_, _, _) => false)
    and after.earlier_listings.all_changes(before.earlier_listings, (_, _, _) => false)
  kept_catalog = tx.keeps_rule("only editors change the catalog", is_editor or is_same_catalog)
  proved require kept_catalog
}

fn keep_reading_rules(before: State, after: State, edit tx: saved_state.Tx) {
  only_own_ticks = after.ticks.all_changes(before.ticks, (key, _, _) => key.0 == tx.user_id)
  kept_ticks = tx.keeps_rule("only I can tick or untick my reading", only_own_ticks)
  proved require kept_ticks

  // Otherwise a chapter that an editor added later would be finished without being confirmed.
  only_listed = after.ticks.all_changes(before.ticks, (key, _, new_tick) => {
    tick = new_tick else return true
    before.releases.get((key.1, key.2, key.3)) is some(it) and it.chapters.covers(tick.chapters)
  })

  kept_listed = tx.keeps_rule("a tick holds only chapters that its release lists", only_listed)
  proved require kept_listed

  only_own_marks =
    after.read_marks.all_changes(before.read_marks, (key, _, _) => key.0 == tx.user_id)
  kept_marks = tx.keeps_rule("only I can mark a post as read by me", only_own_marks)
  proved require kept_marks
}

fn keep_authorship_rules(before: State, after: State, edit tx: saved_state.Tx) {
  is_editor = tx.role >= Role.editor.rank()

  is_author =
    after.posts.all_new_values(before.posts, post => post.author_id, id => id == tx.user_id)
  kept_authors = tx.keeps_rule("nobody posts from my account", is_author)
  proved require kept_authors

  only_own_words = after.words.all_changes(before.words, (id, _, new_words) => {
    after.posts.get(id)?.author_id == tx.user_id or (is_editor and new_words is none)
  })

  kept_words =
    tx.keeps_rule("only I can change my words, though an editor can delete them", only_own_words)
  proved require kept_words

  only_own_posts = after.posts.all_old_rows(before.posts, post => post.author_id == tx.user_id)
  kept_own_posts =
    tx.keeps_rule("only I or an editor can add to my post's chapters", is_editor or only_own_posts)
  proved require kept_own_posts
}

// What stays as it is, and where a new post goes.
fn keep_structure_rules(before: State, after: State, edit tx: saved_state.Tx) {
  // A post's words are first saved along with it, and never after they've been removed.
  stay_deleted = after.words.all_changes(before.words, (id, old_words, _) => {
    old_words is not none or not before.posts.has(id)
  })

  kept_deleted = tx.keeps_rule("deleted words aren't put back", stay_deleted)
  proved require kept_deleted

  has_live_parent = after.posts.all_new_values(
    before.posts,
    post => post.parent,
    parent => before.words.has(parent else return true),
  )
  kept_parents = tx.keeps_rule("a deleted post isn't replied to", has_live_parent)
  proved require kept_parents

  only_widened = after.posts.all_changes(before.posts, (_, was, now) => is_only_widened(was, now))
  kept_posts = tx.keeps_rule("a post stays where it is, and keeps its chapters", only_widened)
  proved require kept_posts

  follows_parent = after.posts.all_new_values(
    before.posts,
    post => (post.parent, post.comic, post.conversation),
    ((parent, comic, conversation)) => before.has_place_under(parent, comic, conversation),
  )
  kept_replies = tx.keeps_rule("a reply is in its parent's conversation", follows_parent)
  proved require kept_replies

  // Lists go by number, and have to be in the order of writing.
  is_newest =
    after.posts.all_new_values(before.posts, post => post.number, it => it >= before.posts.size())
  kept_numbers = tx.keeps_rule("a new post is numbered after the earlier ones", is_newest)
  proved require kept_numbers
}

fn keep_report_rules(before: State, after: State, edit tx: saved_state.Tx) {
  is_editor = tx.role >= Role.editor.rank()

  only_own_reports = after.reports.all_changes(before.reports, (key, _, new_report) => {
    key.1 == tx.user_id or (is_editor and new_report is none)
  })

  kept_reports =
    tx.keeps_rule("only I can make my report, though an editor can end it", only_own_reports)
  proved require kept_reports

  none_repeated = after.reports.all_changes(before.reports, (key, _, new_report) => {
    new_report is none or not before.dismissed.has(key)
  })

  kept_dismissed = tx.keeps_rule("a dismissed report isn't made again", none_repeated)
  proved require kept_dismissed

  dismissals_stand = after.dismissed.all_changes(before.dismissed, (key, _, now) => {
    if now is not none {
      return is_editor and before.reports.has(key) and not after.reports.has(key)
    }

    was = before.words.get(key.0) else return false
    after.words.get(key.0) is some(it) and (it.title != was.title or it.body != was.body)
  })

  kept_dismissals = tx.keeps_rule(
    "only an editor dismisses a report, and only a new title or text undoes that",
    dismissals_stand,
  )
  proved require kept_dismissals
}

// These three can only be proved of a change that starts from a valid state, since they walk up a
// post's parents. `keeps_rule` has no place for that condition, so each is written out in its two
// halves: `guard_rule` checks it at every save, and the next line has it proved.
fn keep_hidden_post_rules(before: State, after: State, edit tx: saved_state.Tx) {
  is_editor = tx.role >= Role.editor.rank()

  // An editor may add a chapter that they haven't read, so they only have to see the old post.
  posts_are_visible = after.posts.all_changes(before.posts, (_, was, now) => {
    post = (if is_editor and was is not none { was } else { now }) else return false
    before.has_read_enough(tx.user_id, post)
  })

  tx.guard_rule("I only write a post or a reply that I can see", posts_are_visible)
  proved require if before.is_valid() and not tx.skips_proof { posts_are_visible }

  words_are_visible = after.words.all_changes(before.words, (id, _, new_words) => {
    post = before.posts.get(id) else return true
    (new_words is none and post.author_id == tx.user_id) or before.has_read_enough(tx.user_id, post)
  })

  tx.guard_rule("I can't touch a hidden post's words, except to delete my own", words_are_visible)
  proved require if before.is_valid() and not tx.skips_proof { words_are_visible }

  reports_are_visible = after.reports.all_changes(before.reports, (key, _, _) => {
    before.posts.get(key.0) is some(post) and before.has_read_enough(tx.user_id, post)
  })

  tx.guard_rule("I only make or end a report on a post that I can see", reports_are_visible)
  proved require if before.is_valid() and not tx.skips_proof { reports_are_visible }
}

// ## Their helpers

// Walks up from `post`, which needn't have been saved yet. The mutations walk down, in
// `visible_among`, so that one slip can't fool both.
fn State.has_read_enough(self, reader_id: Text, post: Post) -> Bool {
  claim if @is_valid() and @has_place_under(post.parent, post.comic, post.conversation) {
    result == @has_finished_all(reader_id, post)
  }

  finished = chapters_in(@finished_releases(reader_id, post.comic))
  if not finished.covers(post.gives_away) { return false }
  var id = post.parent else return true
  loop {
    invariant if @is_valid() and @has_place_under(post.parent, post.comic, post.conversation) {
      @posts.row(id) is not none
        and @has_finished_all(reader_id, post) == (every chapter: Chapter {
          if @depends_on(id, chapter) { finished.has(chapter) }
        })
    }

    above = @posts.get(id) else return false
    if not finished.covers(above.gives_away) { return false }
    id = above.parent else return true
  }
}

spec fn State.has_finished_all(self, reader_id: Text, post: Post) -> Bool {
  every chapter: Chapter {
    if post.gives_away.has(chapter) or (post.parent is some(id) and @depends_on(id, chapter)) {
      @has_finished(reader_id, post.comic, chapter)
    }
  }
}

fn is_only_widened(old_post: Post?, new_post: Post?) -> Bool {
  was = old_post else return true
  now = new_post else return false
  now == Post { ..was, gives_away: now.gives_away } and now.gives_away.covers(was.gives_away)
}

fn State.has_place_under(self, parent_id: Text?, comic: Int, conversation: Text) -> Bool {
  id = parent_id else return true
  @posts.get(id) is some(parent) and parent.comic == comic and parent.conversation == conversation
}
