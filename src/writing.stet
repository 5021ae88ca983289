// The changes that members make to posts.
part of state

// Saves a reply to the post `parent_id`, or with none, the opening post of a new conversation.
pub fn State.add_post(
  edit self,
  tx: saved_state.Tx,
  reader: Reader,
  id: Text,
  parent_id: Text?,
  words: Words,
  gives_away: Chapters,
) {
  conversation = match parent_id {
    some(parent) => @visible_post(reader, parent).post.conversation
    none => id
  }

  check_has_finished(reader, gives_away)
  post = Post {
    comic: reader.comic,
    conversation,
    parent: parent_id,
    number: @posts.size(),
    author_id: tx.user_id,
    written_at: tx.now,
    gives_away: gives_away,
  }

  @posts.insert(id, post)
  @words.insert(id, words)
}

// Otherwise a post would be hidden from its own author as soon as it was written.
fn check_has_finished(reader: Reader, gives_away: Chapters) {
  if reader.finished.covers(gives_away) { return }
  missing = notation.describe(gives_away.minus(reader.finished))
  fail calls.invalid("You haven't finished {missing}. Tick that on your shelf before you post.")
}
