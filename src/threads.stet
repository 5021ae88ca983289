// Conversations as one reader sees them. They're made only from visible posts, so whatever is
// worked out from them, even their order, owes nothing to a hidden one.
import ./state { Reader, State, VisiblePost }

// `posts` has the oldest first, so it begins with the opening post.
pub data Thread { posts: List<VisiblePost> } where not posts.is_empty()

pub fn Thread.opening(self) -> read VisiblePost { @posts[0] }

// Returns the comic's conversations, starting with the one that has the newest post.
pub fn of_comic(db: State, reader: Reader) -> List<Thread> {
  var newest_first = Map<Text, List<VisiblePost>>()
  for post in db.visible_posts(reader).reversed() {
    newest_first.get_or_insert(post.conversation(), []).push(post)
  }

  newest_first.map((_, posts) => Thread { posts: posts.reversed() })
}
