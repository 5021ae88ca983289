// What each post of a conversation needs. The server sends only each post's own chapters, since a
// copy of all that it inherits could be far larger than the post.
import ./chapters { Chapter, Chapters }

// `is_inherited` says that the post is a reply, and needs no more than its parent does.
pub data Needs { chapters: Chapters, is_inherited: Bool }

// Takes each post's depth and own chapters, in the order in which a conversation is drawn.
pub fn of_each(posts: [(Int, Chapters)]) -> List<Needs> {
  claim result.size == posts.size
  claim if is_as_drawn(posts) {
    every at in 0..posts.size { result[at].is_right_for(posts, at) }
  }

  var found = List<Needs>()
  var above = List<Int>()  // The positions of the posts that lead down to this one.
  for at, (depth, gives_away) in posts {
    invariant found.size == at and (every upper in above { 0 <= upper < at })
    invariant every it in found { it.chapters.is_tidy() }
    invariant if is_as_drawn(posts) {
      every done in 0..at { found[done].is_right_for(posts, done) }
    }

    invariant if is_as_drawn(posts) {
      above.size == (if at == 0 { 0 } else { posts[at - 1].0 + 1 })
        and (every level, upper in above {
          posts[upper].0 == level and is_above(posts, upper, at - 1)
        })
    }

    above.truncate(depth)
    inherited = above.last().map(parent => copy found[parent].chapters)
    all = gives_away.plus(inherited else Chapters {})
    proof if is_as_drawn(posts) and above.last() is some(parent) {
      inherits_from_parent(posts, parent, at)
      if every chapter: Chapter { all.has(chapter) == found[parent].chapters.has(chapter) } {
        chapters.tidy_sets_have_one_form(all, found[parent].chapters)
      }
    }

    found.push(Needs { is_inherited: inherited == all, chapters: all })
    above.push(at)
  }

  found
}

// The opening post comes first, and each post is at most one deeper than the one before it.
spec fn is_as_drawn(posts: [(Int, Chapters)]) -> Bool {
  every at in 0..posts.size {
    0 <= posts[at].0 <= if at == 0 { 0 } else { posts[at - 1].0 + 1 }
  }
}

// A post is followed by all that's under it, and then by one that's no deeper than it is. This is
// also true of a post and itself.
spec fn is_above(posts: [(Int, Chapters)], upper: Int, at: Int) -> Bool {
  0 <= upper <= at < posts.size
    and (every later in upper + 1..=at { posts[later].0 > posts[upper].0 })
}

spec fn inherits(posts: [(Int, Chapters)], at: Int, chapter: Chapter) -> Bool {
  any upper in 0..at { is_above(posts, upper, at) and posts[upper].1.has(chapter) }
}

// A post needs its own chapters and those of every post above it.
spec fn Needs.is_right_for(self, posts: [(Int, Chapters)], at: Int) -> Bool {
  0 <= at < posts.size
    and (every chapter: Chapter {
      @chapters.has(chapter) == (posts[at].1.has(chapter) or inherits(posts, at, chapter))
    })
    and @is_inherited
      == (posts[at].0 > 0
        and (every chapter: Chapter {
          if posts[at].1.has(chapter) { inherits(posts, at, chapter) }
        }))
}

proof fn inherits_from_parent(posts: [(Int, Chapters)], parent: Int, at: Int) {
  require parent < at and is_above(posts, parent, at) and posts[at].0 == posts[parent].0 + 1
  claim every chapter: Chapter {
    inherits(posts, at, chapter)
      == (posts[parent].1.has(chapter) or inherits(posts, parent, chapter))
  }

  prove every upper in 0..at { is_above(posts, upper, at) == is_above(posts, upper, parent) }
}
