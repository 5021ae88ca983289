// Which posts each reader has already had on their screen, or marked as read with their section.
part of state

// Returns the ids of those of a conversation's posts that are new to the reader.
pub fn State.unread_among(
  self,
  reader: Reader,
  conversation: Str,
  posts: [VisiblePost],
) -> List<Text> {
  claim if every post in posts { post.conversation == conversation } {
    identical(result, posts.filter(it => @is_unread(reader, it)).map(it => it.id))
  }

  visit = @visits.get((reader.id, conversation)) else Visit {}
  posts.filter_map(it => {
    if it.is_by(reader) or visit.seen.has(@saved_number(it)) or @is_deleted(it) { return none }
    it.id
  })
}

pub spec fn State.is_unread(self, reader: Reader, post: VisiblePost) -> Bool {
  not post.is_by(reader)
    and @words.row(post.id) is not none
    and not (@visits.row((reader.id, post.conversation)) is some(visit)
      and visit.seen.has(@number_of(post.id)))
}

// An id that's hidden is ignored, just as one that doesn't exist is.
pub fn State.mark_read(
  edit self,
  tx: saved_state.Tx,
  reader: Reader,
  conversation: Str,
  ids: [Text],
) {
  named = Set.of(ids)
  @mark_seen(tx, @visible_in(reader, conversation).filter(it => named.has(it.id)))
}

// Marks the posts as read by the caller. It saves each conversation's marks once, if any is new.
pub fn State.mark_seen(edit self, tx: saved_state.Tx, posts: [VisiblePost]) {
  for conversation, numbers in @numbers_by_conversation(posts) {
    var visit = @visits.get((tx.user_id, conversation)) else Visit {}
    if numbers.all(it => visit.seen.has(it)) { continue }
    for number in numbers { visit.seen.add(number) }
    @visits.put((tx.user_id, conversation), visit)
  }
}

fn State.numbers_by_conversation(self, posts: [VisiblePost]) -> Map<Text, List<Int>> {
  var numbers = Map<Text, List<Int>>()
  for post in posts {
    numbers.get_or_insert(post.conversation, []).push(@saved_number(post))
  }

  numbers
}

fn State.saved_number(self, visible: VisiblePost) -> Int {
  @posts.read(visible.id, post => post.number) else panic("a post is never removed")
}
