// Reports, and the changes that editors make to other people's posts.
part of state

// With no `reason`, this takes the caller's report back.
pub fn State.set_report(edit self, tx: saved_state.Tx, visible: VisiblePost, reason: Reason?) {
  match reason {
    some(given) => @reports.put((visible.id, tx.user_id), Report { reason: given })
    none => @reports.remove((visible.id, tx.user_id))
  }
}

pub fn State.end_reports(edit self, tx: saved_state.Tx, visible: VisiblePost, reasons: [Reason]) {
  check_editor(tx.role)
  for (key, report) in @reports.all().under(visible.id).to_list() {
    invariant every other: (Text, Text) {
      other.0 == visible.id or identical(@reports.row(other), (old @reports).row(other))
    }

    if reasons.has(report.reason) { @reports.remove(key) }
  }
}

pub fn State.widen_post(edit self, tx: saved_state.Tx, visible: VisiblePost, more: Chapters) {
  claim if succeeds { @has_added(old self, visible.id, more) }

  check_editor(tx.role)
  post = @posts.get(visible.id) else panic("a post is never removed")

  // A slip such as 120 for 12 would hide the post from everyone, and couldn't be undone.
  unlisted = more.minus(@listed(post.comic))
  if not unlisted.is_empty() {
    fail calls.invalid("No issue or volume contains {notation.describe(unlisted)}.")
  }

  @posts.put(visible.id, Post { ..post, gives_away: post.gives_away.plus(more) })
}

pub fn State.remove_words(edit self, tx: saved_state.Tx, visible: VisiblePost) {
  check_editor(tx.role)
  @words.remove(visible.id)
}
