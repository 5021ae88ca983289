// The changes that members make to posts.
part of state

// Saves a reply to the post `parent_id`, or with none, the opening post of a new conversation.
pub fn State.add_post(
  edit self,
  tx: saved_state.Tx,
  reader: Reader,
  id: Text,
  parent_id: Text?,
  words: Words,
  gives_away: Chapters,
) {
  conversation = match parent_id {
    some(parent) => {
      visible = @visible_post(reader, parent)
      _ = @current_words(visible)
      visible.conversation
    }
    none => id
  }

  check_has_finished(reader, gives_away)
  post = Post {
    comic: reader.comic,
    conversation,
    parent: parent_id,
    number: @posts.size(),
    author_id: tx.user_id,
    written_at: tx.now,
    gives_away: gives_away,
  }

  @posts.insert(id, post)
  @words.insert(id, words)
}

// The words and the chapters change together, so new words are never shown under the old chapters.
pub fn State.revise_post(
  edit self,
  tx: saved_state.Tx,
  reader: Reader,
  id: Text,
  words: Words,
  more_chapters: Chapters,
) {
  post = @own_post(tx, id)
  check_has_finished(reader, more_chapters)
  @posts.put(id, Post { ..post, gives_away: post.gives_away.plus(more_chapters) })
  @words.put(id, words)
}

// Only the words go. The post keeps its place and its chapters, since its replies inherit those.
pub fn State.delete_own_post(edit self, tx: saved_state.Tx, id: Text) {
  _ = @own_post(tx, id)
  @words.remove(id)
}

// Otherwise a post would be hidden from its own author as soon as it was written.
fn check_has_finished(reader: Reader, gives_away: Chapters) {
  if reader.finished.covers(gives_away) { return }
  missing = notation.describe(gives_away.minus(reader.finished))
  fail calls.invalid("You haven't finished {missing}. Tick that on your shelf before you post.")
}
