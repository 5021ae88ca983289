// One conversation, trimmed to what its reader has finished.
import server/backend { User }
import ../share/chapters { Chapters }
import ./state { Reader, State, VisiblePost }
import ./threads

pub data Words { title: state.Title?, body: state.Body, is_edited: Bool }

pub data Parent { author: Text, needs: Chapters }

pub data Post {
  key id: Text,
  depth: Int,  // The opening post's is 0, and a reply's is one more than its parent's.
  parent: Parent?,
  author: Text,
  is_own: Bool,
  written_at: Moment,
  words: Words?,  // This is none if the post has been deleted.
  needs: Chapters,
}

// Returns the opening post, and then its replies. Each reply is followed by the replies to it.
export query get(user: User, db: State, comic: Int, id: Text) -> List<Post> {
  reader = db.reader(user, comic)
  visible = threads.one(db, reader, id).posts
  as_parents = Map.of(visible, it => (it.id, Parent { author: db.author_of(it), needs: it.needs }))
  in_thread_order(visible).map(((at, depth)) => {
    parent = if visible[at].parent() is some(parent_id) { as_parents.get(parent_id) } else { none }
    shown(db, reader, visible[at], parent, depth)
  })
}

// Returns each post's position and depth. It doesn't recurse, since members decide how deep it
// goes.
fn in_thread_order(posts: [VisiblePost]) -> List<(Int, Int)> {
  var replies = Map<Text, List<Int>>()
  for at, post in posts {
    if post.parent() is some(parent) { replies.get_or_insert(parent, []).push(at) }
  }

  var ordered = List<(Int, Int)>(), waiting: List<(Int, Int)> = [(0, 0)]
  while waiting.pop() is some((at, depth)) {
    ordered.push((at, depth))
    if replies.get(posts[at].id) is some(own) {
      for reply in own.reversed() { waiting.push((reply, depth + 1)) }
    }
  }

  ordered
}

fn shown(db: State, reader: Reader, post: VisiblePost, parent: Parent?, depth: Int) -> Post {
  Post {
    id: post.id,
    depth,
    parent,
    author: db.author_of(post),
    is_own: post.is_by(reader),
    written_at: post.written_at(),
    words: db.words_of(post)
      .map(it => Words { title: it.title, body: it.body, is_edited: it.is_edited }),
    needs: post.needs,
  }
}
