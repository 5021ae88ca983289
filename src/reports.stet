// Members report posts that give away more than they declare, or are abusive, and editors decide.
import calls { Seen }
import server/backend { After, Tx, User }
import server/rate
import ../share/notation
import ./conversations { Words }
import ./posts
import ./state { State, VisiblePost }

pub type Reason = state.Reason

// What an editor's decision rests on. It's refused if any of this has changed since they saw it.
pub data Case { id: Text, words: Words, reported_for: List<Reason> }

// Each report folds a post for everyone.
const daily_reports = rate.Rate { name: "reports", n: 30, per: 24h }

// With no `reason`, this takes the member's report back, which is never limited.
export mutation set(user: User, comic: Int, id: Text, reason: Reason?) -> After<Report, ()> {
  claim if succeeds { result.value == Report { comic, id, reason } }

  if reason is not none
      and not state.is_editor(user)
      and not rate.spend(daily_reports, user.id, 1) {
    fail calls.invalid("You can send up to {daily_reports.n} reports in 24 hours. Try again later.")
  }

  After(Report { comic, id, reason })
}

data Report { comic: Int, id: Text, reason: Reason? }

Report is backend.Change {
  fn save(self, _user: User, edit db: State, edit tx: Tx) {
    claim db.differs_only_in_post(old db, @id)

    post = db.visible_post(db.writer(tx, @comic), @id)
    _ = db.current_words(post)
    db.set_report(tx, post, @reason)
  }
}

export mutation dismiss(edit db: State, edit tx: Tx, comic: Int, seen: Seen<Case>) {
  claim db.differs_only_in_post(old db, seen.value.id)
  claim if succeeds { db.has_dismissed_just(old db, seen.value.id) }

  post = post_as_seen(db, tx, comic, seen)
  db.dismiss_reports(tx, post)
}

export mutation add_chapters(
  edit db: State,
  edit tx: Tx,
  comic: Int,
  seen: Seen<Case>,
  gives_away: List<Text>,
) {
  claim db.differs_only_in_post(old db, seen.value.id)
  claim if succeeds {
    notation.parse_picked(gives_away) is some(more) and db.has_added(old db, seen.value.id, more)
  }

  post = post_as_seen(db, tx, comic, seen)
  more = posts.declared(gives_away)
  if db.needs_of(post).covers(more) {
    fail calls.invalid("Pick a chapter that it doesn't need already.")
  }

  db.widen_post(tx, post, more)
  db.end_reports(tx, post, [:spoiler])
}

export mutation remove_post(edit db: State, edit tx: Tx, comic: Int, seen: Seen<Case>) {
  claim db.differs_only_in_post(old db, seen.value.id)
  claim if succeeds { not db.has_words(seen.value.id) }

  post = post_as_seen(db, tx, comic, seen)
  db.remove_words(tx, post)
  db.end_reports(tx, post, Reason.all)
}

fn post_as_seen(db: State, tx: Tx, comic: Int, seen: Seen<Case>) -> VisiblePost {
  post = db.post_to_moderate(tx, comic, seen.value.id)
  words = conversations.shown(db.current_words(post))
  seen.check_unchanged(Case { id: post.id, words, reported_for: db.reported_for(post) })
  post
}
