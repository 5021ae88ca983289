// What the last issue or volume that a reader finished has opened up for them.
part proofs/unlocked

import server/backend { User }
import ../share/chapters { Chapters }
import ./state { Reader, State, VisiblePost }
import ./threads { Thread }

// The chapters that a reader would have finished without their last release.
pub data Before { finished: Chapters }

pub fn before_last(db: State, reader: Reader) -> Before {
  var history = db.history(reader)
  _ = history.pop()
  Before { finished: state.chapters_in(history) }
}

// A release that only repeats chapters from another edition unlocks nothing.
pub fn Before.hid(self, post: VisiblePost) -> Bool { not @finished.covers(post.needs) }

pub type Gain = nothing | conversation | replies(count: Int)

pub fn gain_in(db: State, before: Before, thread: Thread) -> Gain {
  if before.hid(thread.opening()) { return :conversation }
  count = thread.posts.count(post => before.hid(post) and not db.is_deleted(post))
  if count == 0 { :nothing } else { :replies(count) }
}

// `replies` counts only those in conversations that were open already.
pub data Tally { conversations: Int = 0, replies: Int = 0 }

export query tally(user: User, db: State, comic: Int) -> Tally {
  reader = db.reader(user, comic)
  tally_of(db, before_last(db, reader), threads.of_comic(db, reader))
}

fn tally_of(db: State, before: Before, visible: [Thread]) -> Tally {
  var total = Tally {}
  for thread in visible {
    match gain_in(db, before, thread) {
      :conversation => total.conversations += 1
      :replies(count) => total.replies += count
      :nothing => {}
    }
  }

  total
}
