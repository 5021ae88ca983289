// The board's main rule, and its proof.
part of state

// Returns those of `ids` that the reader may see, in the same order. A reply is left out unless it
// comes after its parent.
fn State.visible_among(self, reader: Reader, ids: [Text]) -> List<VisiblePost> {
  claim @is_safe_for(reader, result)

  // Showing nothing would be safe too, so this says that nothing is hidden without a reason.
  claim every at, id in ids {
    if @posts.row(id) is some(post)
        and reader.has_finished(post)
        and (if post.parent is some(parent) {
          has_post(result, parent) and not ids[at..].has(parent)
        }) {
      has_post(result, id)
    }
  }

  var shown = Map<Text, VisiblePost>()
  for done, id in ids {
    invariant every key, visible in shown {
      visible.id == key
        and ids[..done].has(key)
        and @posts.row(key) == visible.post
        and reader.has_finished(visible.post)
        and (if visible.post.parent is some(parent) { shown.has(parent) })
    }

    invariant every at in 0..done {
      if @posts.row(ids[at]) is some(post)
          and reader.has_finished(post)
          and (if post.parent is some(parent) { shown.has(parent) and not ids[at..].has(parent) }) {
        shown.has(ids[at])
      }
    }

    post = @posts.get(id) else continue
    if post.comic != reader.comic or not reader.finished.covers(post.gives_away) { continue }
    inherited = match post.parent {
      some(parent) => shown.get(parent)?.needs else continue
      none => Chapters {}
    }

    needs = inherited.plus(post.gives_away)
    shown[id] = VisiblePost { id, post, needs }
  }

  shown.values()
}

// Each post is a saved one, whose own chapters the reader has finished, and whose parent is shown.
spec fn State.is_safe_for(self, reader: Reader, shown: [VisiblePost]) -> Bool {
  every visible in shown {
    @posts.row(visible.id) == visible.post
      and reader.has_finished(visible.post)
      and (if visible.post.parent is some(parent) { has_post(shown, parent) })
  }
}

spec fn Reader.has_finished(self, post: Post) -> Bool {
  post.comic == @comic
    and (every chapter: Chapter {
      if post.gives_away.has(chapter) { @finished.has(chapter) }
    })
}

spec fn has_post(shown: [VisiblePost], id: Text) -> Bool { shown.any(it => it.id == id) }

// This is the harm that mustn't happen. `chain` goes up from a post that's shown, through any
// number of parents, and the reader has finished whatever the last of those gives away.
pub proof fn no_reply_spoils_what_is_above_it(
  db: State,
  reader: Reader,
  shown: [VisiblePost],
  chain: [Text],
) {
  require db.is_safe_for(reader, shown)
  require not chain.is_empty() and has_post(shown, chain[0])
  require every at in 1..chain.size { db.posts.row(chain[at - 1])?.parent == chain[at] }
  claim db.posts.row(chain[chain.size - 1]) is some(post) and reader.has_finished(post)

  if chain.size > 1 {
    no_reply_spoils_what_is_above_it(db, reader, shown, chain[1..])
  }
}
