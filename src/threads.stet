// Conversations as one reader sees them. They're made only from visible posts, so whatever is
// worked out from them, even their order, owes nothing to a hidden one.
part proofs/threads

import text_search
import ./state { Reader, State, VisiblePost }

// `posts` has the oldest first, so a whole conversation's begins with the opening post. In a
// section it has only that section's posts, and if the opening isn't one of those, it's kept beside
// them.
pub data Thread { posts: List<VisiblePost>, opening_elsewhere: VisiblePost? = none }
  where not posts.is_empty()

pub fn Thread.opening(self) -> read VisiblePost { @opening_elsewhere else @posts[0] }

// A title may be the very thing that was reported.
pub fn Thread.title(self, db: State) -> Text {
  if not db.reported_for(@opening()).is_empty() { return "Reported post" }
  db.words_of(@opening())?.title else "Deleted post"
}

pub fn Thread.has_reports(self, db: State) -> Bool {
  @posts.any(post => not db.reported_for(post).is_empty())
}

pub fn Thread.unread(self, db: State, reader: Reader) -> List<Text> {
  db.unread_in_conversation(reader, @posts[0].conversation, @posts)
}

// Returns whether one of its posts has all of the `wanted` words, which `text_search.fold` has been
// through. A reported post doesn't count, since a match would confirm what it gives away.
pub fn Thread.mentions(self, db: State, wanted: [Str]) -> Bool {
  @posts.any(post => {
    if not db.reported_for(post).is_empty() { return false }
    words = db.words_of(post) else return false
    text = text_search.fold("{words.title else ""} {words.body}")
    wanted.all(word => text.contains(word))
  })
}

// Returns the comic's conversations, starting with the one that has the newest post.
pub fn of_comic(db: State, reader: Reader) -> List<Thread> {
  newest_first(without_dead_ends(db, db.visible_posts(reader)))
}

fn newest_first(posts: [VisiblePost]) -> List<Thread> {
  claim every thread in result { thread.opening_elsewhere is none }
  claim every thread in result {
    every post in thread.posts {
      posts.has(post) and post.conversation == thread.posts[0].conversation
    }
  }

  by_conversation(posts.reversed()).map((_, group) => Thread { posts: group.reversed() })
}

// Returns the conversations that `chosen` are in, with only those posts, by the first in each.
// Their openings are among `visible`.
pub fn cut_down_to(chosen: [VisiblePost], visible: [VisiblePost]) -> List<Thread> {
  claim every thread in result {
    (if thread.opening_elsewhere is some(opening) { visible.has(opening) })
      and (every post in thread.posts {
        chosen.has(post) and post.conversation == thread.posts[0].conversation
      })
  }

  openings = Map.of(visible.filter(it => it.parent is none), it => (copy it.id, copy it))
  by_conversation(chosen).map((id, posts) => {
    if posts[0].parent is none { return Thread { posts } }
    opening = openings.get(id) else panic("a reply is only visible with its opening")
    Thread { posts, opening_elsewhere: opening }
  })
}

// Keeps the posts in their order, and has the conversations in the order of their first.
fn by_conversation(take posts: List<VisiblePost>) -> Map<Text, List<VisiblePost>> {
  claim every conversation, group in result {
    every it in group { (old posts).has(it) and it.conversation == conversation }
  }

  var groups = Map<Text, List<VisiblePost>>()
  for post in take posts { groups.get_or_insert(post.conversation, []).push(post) }
  groups
}

// Returns the ids of those of the posts that are new to the reader. It goes by conversation, since
// each one's read marks are fetched whole.
pub fn unread_among(db: State, reader: Reader, posts: [VisiblePost]) -> List<Text> {
  newest_first(posts).map(thread => thread.unread(db, reader)).flat_map(ids => ids)
}

pub fn one(db: State, reader: Reader, id: Str) -> Thread {
  posts = without_dead_ends(db, db.visible_in(reader, id))
  if posts.is_empty() { fail state.not_visible() }
  Thread { posts }
}

// Returns the conversation that the address of the post `id` opens.
pub fn opened_by(db: State, reader: Reader, id: Str) -> Thread {
  claim if db.is_valid() and db.may_see(reader, id) and db.has_words(id) { succeeds }
  claim if db.is_valid() and succeeds {
    db.may_see(reader, id)
      and (db.has_words(id) or db.is_opening(id))
      and result.posts.all(it => db.conversation_of(it.id) == db.conversation_of(id))
      and (if db.has_words(id) { result.posts.any(it => it.id == id) })
  }

  post = db.visible_post(reader, id)
  if not has_address(db, post) { fail state.not_visible() }
  one(db, reader, post.conversation)
}

// An opening's address is its conversation's, so it outlasts the opening's words.
pub fn has_address(db: State, post: VisiblePost) -> Bool {
  post.parent is none or not db.is_deleted(post)
}

// A deleted post is kept only to hold up replies that this reader can see. If it were kept for
// hidden ones too, it would show that there were some.
fn without_dead_ends(db: State, posts: [VisiblePost]) -> List<VisiblePost> {
  claim every post in result { posts.has(post) }
  claim every post in posts { db.is_deleted(post) or result.has(post) }

  needed = ids_to_keep(posts, posts.map(post => db.is_deleted(post)))
  posts.filter(post => needed.has(post.id))
}

fn ids_to_keep(posts: [VisiblePost], are_deleted: [Bool]) -> Set<Text> {
  require are_deleted.size == posts.size
  claim every at, post in posts { are_deleted[at] or result.has(post.id) }

  var needed = Set<Text>()
  for at, post in reverse posts {
    if are_deleted[at] and not needed.has(post.id) { continue }
    needed.add(post.id)
    if post.parent is some(parent) { needed.add(parent) }
  }

  needed
}
