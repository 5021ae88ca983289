// The board's main rule, and its proof.
part of state

// Returns those of `ids` that the reader may see. Each id has to come after its parent's, or it's
// left out.
fn State.visible_among(self, reader: Reader, ids: [Text]) -> Map<Text, VisiblePost> {
  claim every id, _ in result { @is_rightly_shown(reader, result, id) }

  var shown = Map<Text, VisiblePost>()
  for id in ids {
    invariant every earlier, _ in shown { @is_rightly_shown(reader, shown, earlier) }

    post = @posts.get(id) else continue
    if post.comic != reader.comic or not reader.finished.covers(post.gives_away) { continue }
    inherited = match post.parent {
      some(parent) => shown.get(parent)?.needs else continue
      none => Chapters {}
    }

    needs = inherited.plus(post.gives_away)
    shown[id] = VisiblePost { id, post, needs }
  }

  shown
}

// The reader has finished all that the post gives away, and is shown its parent too.
spec fn State.is_rightly_shown(
  self,
  reader: Reader,
  shown: Map<Text, VisiblePost>,
  id: Text,
) -> Bool {
  shown.get(id) is some(visible)
    and visible.id == id
    and @posts.row(id) == visible.post
    and visible.post.comic == reader.comic
    and (every chapter: Chapter {
      if visible.post.gives_away.has(chapter) { reader.finished.has(chapter) }
    })
    and (if visible.post.parent is some(parent) { shown.has(parent) })
}

// Whether the post gives the chapter away, or one of the `steps` posts above it does.
spec fn State.depends_on(self, id: Text, chapter: Chapter, steps: Int) -> Bool {
  post = @posts.row(id) else return false
  post.gives_away.has(chapter)
    or (steps > 0 and post.parent is some(parent) and @depends_on(parent, chapter, steps - 1))
}

// However deep a reply is, nobody is shown it before they've finished each chapter that it depends
// on.
pub proof fn nothing_is_spoiled(
  db: State,
  reader: Reader,
  ids: [Text],
  id: Text,
  chapter: Chapter,
  steps: Int,
) {
  claim if db.visible_among(reader, ids).has(id) and db.depends_on(id, chapter, steps) {
    reader.finished.has(chapter)
  }

  if steps > 0 and db.posts.row(id)?.parent is some(parent) {
    nothing_is_spoiled(db, reader, ids, parent, chapter, steps - 1)
  }
}
