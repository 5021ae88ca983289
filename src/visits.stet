// Which posts each reader has already had on their screen.
part of state

// Returns the ids of those of a conversation's posts that are new to the reader.
pub fn State.unread_among(
  self,
  reader: Reader,
  conversation: Str,
  posts: [VisiblePost],
) -> List<Text> {
  claim if every post in posts { post.conversation == conversation } {
    identical(result, posts.filter(it => @is_unread(reader, it)).map(it => it.id))
  }

  visit = @visits.get((reader.id, conversation)) else Visit {}
  posts.filter_map(it => {
    if it.is_by(reader) or visit.seen.has(@saved_number(it)) or @is_deleted(it) { return none }
    it.id
  })
}

pub spec fn State.is_unread(self, reader: Reader, post: VisiblePost) -> Bool {
  not post.is_by(reader)
    and @words.row(post.id) is not none
    and not (@visits.row((reader.id, post.conversation)) is some(visit)
      and visit.seen.has(@number_of(post.id)))
}

// An id that's hidden is ignored, just as one that doesn't exist is.
pub fn State.mark_read(
  edit self,
  tx: saved_state.Tx,
  reader: Reader,
  conversation: Str,
  ids: [Text],
) {
  named = Set.of(ids)
  drawn = @visible_in(reader, conversation).filter(it => named.has(it.id))
  if drawn.is_empty() { return }
  var visit = @visits.get((tx.user_id, conversation)) else Visit {}
  for visible in drawn { visit.seen.add(@saved_number(visible)) }
  @visits.put((tx.user_id, conversation), visit)
}

fn State.saved_number(self, visible: VisiblePost) -> Int {
  @posts.read(visible.id, post => post.number) else panic("a post is never removed")
}
