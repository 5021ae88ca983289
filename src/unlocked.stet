// What the last issue or volume that a reader finished has opened up for them.
part proofs/unlocked

import server/backend { User }
import ./state { Reader, State }
import ./threads { Thread }

pub type Gain = nothing | conversation | replies(count: Int)

pub fn gain_in(db: State, thread: Thread) -> Gain {
  // Deleted posts alone wouldn't have got it into the list.
  if thread.posts.all(post => post.is_unlocked or db.is_deleted(post)) { return :conversation }
  count = thread.posts.count(post => post.is_unlocked and not db.is_deleted(post))
  if count == 0 { :nothing } else { :replies(count) }
}

// `replies` counts only those in conversations that were open already.
pub data Tally { conversations: Int = 0, replies: Int = 0 }

export query tally(user: User, db: State, comic: Int) -> Tally {
  tally_of(db, threads.of_comic(db, db.reader(user, comic)))
}

fn tally_of(db: State, visible: [Thread]) -> Tally {
  var total = Tally {}
  for thread in visible {
    match gain_in(db, thread) {
      :conversation => total.conversations += 1
      :replies(count) => total.replies += count
      :nothing => {}
    }
  }

  total
}
