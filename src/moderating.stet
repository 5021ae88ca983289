// Reports, and the changes that editors make to other people's posts.
part of state

// With no `reason`, this takes the caller's report back.
pub fn State.set_report(edit self, tx: saved_state.Tx, visible: VisiblePost, reason: Reason?) {
  key = (copy visible.id, copy tx.user_id)
  given = reason else return @reports.remove(key)
  if @dismissed.has(key) { fail calls.invalid(reporting.dismissed) }
  @reports.put(key, Report { reason: given })
}

pub fn State.dismiss_reports(edit self, tx: saved_state.Tx, visible: VisiblePost) {
  claim if succeeds { @has_dismissed_just(old self, visible.id) }

  check_editor(tx.role)
  open = @reports_on(visible.id)
  for done, (key, report) in open {
    invariant every other: (Text, Text) {
      if open[..done].any(it => it.0 == other) {
        @reports.row(other) is none and @dismissed.row(other) is not none
      } else {
        @reports.row(other) == (old @reports).row(other)
          and @dismissed.row(other) == (old @dismissed).row(other)
      }
    }

    @reports.remove(key)
    @dismissed.put(key, report)
  }
}

// Each report that was open on the post in `was` has been dismissed, and no other has.
pub spec fn State.has_dismissed_just(self, was: State, id: Text) -> Bool {
  every key: (Text, Text) {
    if key.0 == id and was.reports.row(key) is not none {
      @reports.row(key) is none and @dismissed.row(key) is not none
    } else {
      @reports.row(key) == was.reports.row(key) and @dismissed.row(key) == was.dismissed.row(key)
    }
  }
}

pub fn State.end_reports(edit self, tx: saved_state.Tx, visible: VisiblePost, reasons: [Reason]) {
  check_editor(tx.role)
  for (key, report) in @reports.all().under(visible.id).to_list() {
    invariant every other: (Text, Text) {
      other.0 == visible.id or identical(@reports.row(other), (old @reports).row(other))
    }

    if reasons.has(report.reason) { @reports.remove(key) }
  }
}

pub fn State.widen_post(edit self, tx: saved_state.Tx, visible: VisiblePost, more: Chapters) {
  claim if succeeds { @has_added(old self, visible.id, more) }

  check_editor(tx.role)
  post = @posts.get(visible.id) else panic("a post is never removed")

  // A slip such as 120 for 12 would hide the post from everyone, and couldn't be undone.
  unlisted = more.minus(@listed(post.comic))
  if not unlisted.is_empty() {
    fail calls.invalid("No issue or volume contains {notation.describe(unlisted)}.")
  }

  @posts.put(visible.id, Post { ..post, gives_away: post.gives_away.plus(more) })
}

pub fn State.remove_words(edit self, tx: saved_state.Tx, visible: VisiblePost) {
  check_editor(tx.role)
  @words.remove(visible.id)
}
