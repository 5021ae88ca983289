// The changes that members make to posts.
part of state

// Saves a reply to the post `parent_id`, or with none, the opening post of a new conversation.
pub fn State.add_post(
  edit self,
  tx: saved_state.Tx,
  reader: Reader,
  id: Text,
  parent_id: Text?,
  words: Words,
  gives_away: Chapters,
) {
  // Refusing everything would keep the rules too, so this says when a post is taken.
  claim if (old self).is_valid() {
    succeeds
      == (reader.finished.covers(gives_away)
        and (if parent_id is some(parent) {
          (old self).may_see(reader, parent) and old @words.has(parent)
        }))
  }

  claim if succeeds { @has_saved(id, reader.comic, parent_id, words, gives_away) }

  conversation = match parent_id {
    some(parent) => {
      visible = @visible_post(reader, parent)
      _ = @current_words(visible)
      visible.conversation
    }
    none => id
  }

  check_has_finished(reader, gives_away)
  post = Post {
    comic: reader.comic,
    conversation,
    parent: parent_id,
    number: @posts.size(),
    author_id: tx.user_id,
    written_at: tx.now,
    gives_away: gives_away,
  }

  @posts.insert(id, post)
  @words.insert(id, words)
}

pub spec fn State.has_saved(
  self,
  id: Text,
  comic: Int,
  parent_id: Text?,
  words: Words,
  gives_away: Chapters,
) -> Bool {
  @posts.row(id) is some(post)
    and post.comic == comic
    and post.parent == parent_id
    and post.gives_away == gives_away
    and @words.row(id) == words
}

pub spec fn State.has_words(self, id: Text) -> Bool { @words.row(id) is not none }

// The words and the chapters change together, so new words are never shown under the old chapters.
pub fn State.revise_post(
  edit self,
  tx: saved_state.Tx,
  reader: Reader,
  id: Text,
  words: Words,
  more_chapters: Chapters,
) {
  claim if succeeds {
    @has_added(old self, id, more_chapters) and @words.row(id) == words
  }

  post = @own_post(tx, id)
  check_has_finished(reader, more_chapters)
  @posts.put(id, Post { ..post, gives_away: post.gives_away.plus(more_chapters) })
  if @words.get(id) is some(was) and (words.title != was.title or words.body != was.body) {
    _ = @dismissed.remove_range(:under(id))
  }

  @words.put(id, words)
}

// The post gives away just what it did in `was`, and `more`.
pub spec fn State.has_added(self, was: State, id: Text, more: Chapters) -> Bool {
  @posts.row(id) is some(post)
    and was.posts.row(id) is some(earlier)
    and (every chapter: Chapter {
      post.gives_away.has(chapter) == (earlier.gives_away.has(chapter) or more.has(chapter))
    })
}

// Only the words go. The post keeps its place and its chapters, since its replies inherit those.
pub fn State.delete_own_post(edit self, tx: saved_state.Tx, id: Text) {
  _ = @own_post(tx, id)
  @words.remove(id)
}

// Otherwise a post would be hidden from its own author as soon as it was written.
fn check_has_finished(reader: Reader, gives_away: Chapters) {
  if reader.finished.covers(gives_away) { return }
  missing = notation.describe(gives_away.minus(reader.finished))
  fail calls.invalid("You haven't finished {missing}. Tick that on your shelf before you post.")
}
