// What each post of a conversation needs. The server sends only each post's own chapters, since a
// copy of all that it inherits could be far larger than the post.
import ./chapters { Chapters }

// `is_inherited` says that the post is a reply, and needs no more than its parent does.
pub data Needs { chapters: Chapters, is_inherited: Bool }

// Takes each post's depth and own chapters, in the order in which a conversation is drawn.
pub fn of_each(posts: [(Int, Chapters)]) -> List<Needs> {
  var found = List<Needs>()
  var above = List<Int>()  // The positions of the posts that lead down to this one.
  for at, (depth, gives_away) in posts {
    above.truncate(depth)
    inherited = above.last().map(parent => copy found[parent].chapters)
    all = gives_away.plus(inherited else Chapters {})
    found.push(Needs { is_inherited: inherited == all, chapters: all })
    above.push(at)
  }

  found
}
