// One conversation, trimmed to what its reader has finished.
part proofs/conversations

import server/backend { Tx, User }
import ../share/chapters { Chapters }
import ./state { Reader, State, VisiblePost }
import ./threads { Thread }

pub data Words { title: state.Title?, body: state.Body, is_edited: Bool }

pub data Post {
  key id: Text,
  depth: Int,  // The opening post's is 0, and a reply's is one more than its parent's.
  parent_author: Text?,
  author: Text,
  is_own: Bool,
  written_at: Moment,
  words: Words?,         // This is none if the post has been deleted.
  gives_away: Chapters,  // The page adds what it inherits, by share/needs.stet.
  is_unlocked: Bool,     // It was hidden until the reader finished their last release.
  is_unread: Bool,
  reported_for: List<state.Reason>,
  reporters: List<state.Reporter>,  // This is empty unless the reader is an editor.
  has_own_report: Bool,
  is_own_report_dismissed: Bool,
}

// Returns the conversation that the post `id` is in: its opening post, and then its replies. Each
// reply is followed by the replies to it.
export query get(user: User, db: State, comic: Int, id: Text) -> List<Post> {
  reader = db.reader(user, comic)
  laid_out(db, user, reader, threads.opened_by(db, reader, id))
}

fn laid_out(db: State, user: User, reader: Reader, thread: Thread) -> List<Post> {
  visible = thread.posts
  unread = Set.of(thread.unread(db, reader))
  authors = authors_of(db, visible)
  reporters = visible.map(post => db.reporters_of(user, post))
  in_thread_order(visible).map(((at, depth)) => {
    post = visible[at]
    Post {
      id: post.id,
      depth,
      parent_author: if post.parent is some(parent_id) { authors.get(parent_id) } else { none },
      author: db.author_of(post),
      is_own: post.is_by(reader),
      written_at: post.written_at,
      words: db.words_of(post).map(shown),
      gives_away: db.given_away_by(post),
      is_unlocked: post.is_unlocked,
      is_unread: unread.has(post.id),
      reported_for: db.reported_for(post),
      reporters: reporters[at],
      has_own_report: db.has_reported(reader, post),
      is_own_report_dismissed: db.is_report_dismissed(reader, post),
    }
  })
}

fn authors_of(db: State, visible: [VisiblePost]) -> Map<Text, Text> {
  var authors = Map<Text, Text>()
  for post in visible { authors[post.id] = db.author_of(post) }
  authors
}

// The page names the posts that it drew, so that one which arrives meanwhile stays unread.
export mutation mark_read(edit db: State, edit tx: Tx, comic: Int, id: Text, posts: List<Text>) {
  claim db.differs_only_in_read_marks(old db)
  claim if (old db).is_valid() {
    every member: Text, other: Text {
      if member != tx.user_id or (old db).conversation_of(other) != id {
        db.has_read_mark(member, other) == (old db).has_read_mark(member, other)
      }
    }
  }

  db.add_read_marks_by_id(tx, db.writer(tx, comic), id, posts)
}

pub fn shown(saved: state.Words) -> Words {
  Words { title: saved.title, body: saved.body, is_edited: saved.is_edited }
}

// Returns each post's position and depth. It doesn't recurse, since members decide how deep it
// goes.
fn in_thread_order(posts: [VisiblePost]) -> List<(Int, Int)> {
  var replies = Map<Text, List<Int>>()
  for at, post in posts {
    if post.parent is some(parent) { replies.get_or_insert(parent, []).push(at) }
  }

  var ordered = List<(Int, Int)>(), waiting: List<(Int, Int)> = [(0, 0)]
  while waiting.pop() is some((at, depth)) {
    ordered.push((at, depth))
    if replies.get(posts[at].id) is some(own) {
      for reply in own.reversed() { waiting.push((reply, depth + 1)) }
    }
  }

  ordered
}
