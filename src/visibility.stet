// The board's main rule, and its proof.
part of state

// The rule itself: a reader may see a post once they've finished every chapter that it depends on.
pub spec fn State.may_see(self, reader: Reader, id: Text) -> Bool {
  @posts.row(id)?.comic == reader.comic
    and (every chapter: Chapter {
      if @depends_on(id, chapter) { reader.finished.has(chapter) }
    })
}

// Whether the post gives the chapter away, or any post above it does. In a valid state, a parent
// always has the lower number.
pub spec fn State.depends_on(self, id: Text, chapter: Chapter) -> Bool {
  decreases @posts.row(id)?.number else 0

  post = @posts.row(id) else return false
  if post.gives_away.has(chapter) { return true }
  parent_id = post.parent else return false
  parent = @posts.row(parent_id) else return false
  0 <= parent.number < post.number and @depends_on(parent_id, chapter)
}

// Returns those of `ids` that the reader may see, in the same order. A reply is left out unless it
// comes after its parent.
fn State.visible_among(self, reader: Reader, ids: [Text]) -> List<VisiblePost> {
  claim @is_safe_for(reader, result)

  // Showing nothing would be safe too, so this says that nothing is hidden without a reason.
  claim every at, id in ids {
    if @posts.row(id) is some(post)
        and reader.has_finished(post)
        and (if post.parent is some(parent) {
          has_post(result, parent) and not ids[at..].has(parent)
        }) {
      has_post(result, id)
    }
  }

  claim if @is_valid() { @have_true_unlocked_flags(reader, result) }
  claim every visible in result { ids.has(visible.id) }
  claim if @is_valid() and @are_in_order(ids) { @is_oldest_first(result) }
  claim if @is_valid() and @are_in_order(ids) and @has_every_parent(ids) {
    every id in ids { has_post(result, id) == @may_see(reader, id) }
  }

  var shown = Map<Text, VisiblePost>()
  for done, id in ids {
    invariant every key, visible in shown {
      visible.id == key
        and ids[..done].has(key)
        and @posts.row(key) is some(post)
        and visible.is_of(post)
        and reader.has_finished(post)
        and (if post.parent is some(parent) { shown.has(parent) })
    }

    invariant if @is_valid() {
      every _, visible in shown { @has_true_unlocked_flag(reader, visible) }
    }

    invariant if @is_valid() and @are_in_order(ids) and @has_every_parent(ids) {
      every at in 0..done { shown.has(ids[at]) == @may_see(reader, ids[at]) }
    }

    invariant if @is_valid() and @are_in_order(ids) { @is_oldest_first(shown.values()) }

    invariant every at in 0..done {
      if @posts.row(ids[at]) is some(post)
          and reader.has_finished(post)
          and (if post.parent is some(parent) { shown.has(parent) and not ids[at..].has(parent) }) {
        shown.has(ids[at])
      }
    }

    post = @posts.get(id) else continue
    if post.comic != reader.comic or not reader.finished.covers(post.gives_away) { continue }
    is_parent_unlocked = match post.parent {
      some(parent) => shown.get(parent)?.is_unlocked else continue
      none => false
    }

    is_unlocked = is_parent_unlocked or not reader.finished_before.covers(post.gives_away)
    Post { conversation, parent, author_id, written_at, .. } = take post
    shown[id] = VisiblePost { id, conversation, parent, author_id, written_at, is_unlocked }
  }

  shown.values()
}

// Each post is a saved one, whose own chapters the reader has finished, and whose parent is shown.
spec fn State.is_safe_for(self, reader: Reader, shown: [VisiblePost]) -> Bool {
  every visible in shown {
    @posts.row(visible.id) is some(post)
      and visible.is_of(post)
      and reader.has_finished(post)
      and (if post.parent is some(parent) { has_post(shown, parent) })
  }
}

pub spec fn State.has_saved_post(self, visible: VisiblePost) -> Bool {
  @posts.row(visible.id) is some(post) and visible.is_of(post)
}

pub spec fn State.declares(self, id: Text, chapter: Chapter) -> Bool {
  @posts.row(id) is some(post) and post.gives_away.has(chapter)
}

spec fn VisiblePost.is_of(self, post: Post) -> Bool {
  @conversation == post.conversation
    and @parent == post.parent
    and @author_id == post.author_id
    and @written_at == post.written_at
}

spec fn State.have_true_unlocked_flags(self, reader: Reader, shown: [VisiblePost]) -> Bool {
  every visible in shown { @has_true_unlocked_flag(reader, visible) }
}

// The post `is_unlocked` if, and only if, it depends on a chapter that the reader only has
// from their last release.
spec fn State.has_true_unlocked_flag(self, reader: Reader, visible: VisiblePost) -> Bool {
  visible.is_unlocked == (any chapter: Chapter {
    @depends_on(visible.id, chapter) and not reader.finished_before.has(chapter)
  })
}

spec fn State.has_every_parent(self, ids: [Text]) -> Bool {
  every id in ids {
    if @posts.row(id)?.parent is some(parent) { ids.has(parent) }
  }
}

pub spec fn State.is_oldest_first(self, shown: [VisiblePost]) -> Bool {
  every later in 0..shown.size {
    every earlier in 0..later { @number_of(shown[earlier].id) < @number_of(shown[later].id) }
  }
}

spec fn Reader.has_finished(self, post: Post) -> Bool {
  post.comic == @comic
    and (every chapter: Chapter {
      if post.gives_away.has(chapter) { @finished.has(chapter) }
    })
}

spec fn has_post(shown: [VisiblePost], id: Text) -> Bool { shown.any(it => it.id == id) }

// This is the harm that mustn't happen. `chain` goes up from a post that's shown, through any
// number of parents, and the reader has finished whatever the last of those gives away.
pub proof fn no_reply_spoils_what_is_above_it(
  db: State,
  reader: Reader,
  shown: [VisiblePost],
  chain: [Text],
) {
  require db.is_safe_for(reader, shown)
  require not chain.is_empty() and has_post(shown, chain[0])
  require every at in 1..chain.size { db.posts.row(chain[at - 1])?.parent == chain[at] }
  claim db.posts.row(chain[chain.size - 1]) is some(post) and reader.has_finished(post)

  if chain.size > 1 {
    no_reply_spoils_what_is_above_it(db, reader, shown, chain[1..])
  }
}
