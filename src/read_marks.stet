// Read marks. A post gets a reader's mark once it has been on their screen, or they've marked its
// section as read. Marks are saved by conversation and by the posts' numbers.
part of state

// Returns the ids of those of a conversation's posts that are new to the reader.
pub fn State.unread_in_conversation(
  self,
  reader: Reader,
  conversation: Str,
  posts: [VisiblePost],
) -> List<Text> {
  claim if every post in posts { post.conversation == conversation } {
    identical(result, posts.filter(it => @is_unread(reader, it)).map(it => it.id))
  }

  marks = @read_marks.get((reader.id, conversation)) else ReadMarks {}
  posts.filter_map(it => {
    if it.is_by(reader) or marks.numbers.has(@saved_number(it)) or @is_deleted(it) { return none }
    it.id
  })
}

pub spec fn State.is_unread(self, reader: Reader, post: VisiblePost) -> Bool {
  not post.is_by(reader)
    and @words.row(post.id) is not none
    and not @has_read_mark_by_number((reader.id, post.conversation), @number_of(post.id))
}

// An id that's hidden is ignored, just as one that doesn't exist is.
pub fn State.add_read_marks_by_id(
  edit self,
  tx: saved_state.Tx,
  reader: Reader,
  conversation: Str,
  ids: [Text],
) {
  claim @differs_only_in_read_marks(old self)

  // Whatever ids are sent, a post that's only linked from this conversation stays as it was.
  claim if (old self).is_valid() {
    every member: Text, id: Text {
      @has_read_mark(member, id)
        == ((old self).has_read_mark(member, id)
          or (member == tx.user_id
            and ids.has(id)
            and (old self).may_see(reader, id)
            and (old self).conversation_of(id) == conversation))
    }
  }

  named = Set.of(ids)
  @add_read_marks(tx, @visible_in(reader, conversation).filter(it => named.has(it.id)))
}

// Marks the posts as read by the caller. It saves each conversation's marks once, if any is new.
pub fn State.add_read_marks(edit self, tx: saved_state.Tx, posts: [VisiblePost]) {
  claim @differs_only_in_read_marks(old self)
  claim if (old self).is_valid() and posts.all(it => (old self).has_saved_post(it)) {
    every member: Text, id: Text {
      @has_read_mark(member, id)
        == ((old self).has_read_mark(member, id) or (member == tx.user_id and has_post(posts, id)))
    }
  }

  grouped = @numbers_by_conversation(posts)
  for conversation, numbers in grouped {
    invariant @differs_only_in_read_marks(old self)
    invariant every key: (Text, Text), number: Int {
      @has_read_mark_by_number(key, number)
        == ((old self).has_read_mark_by_number(key, number)
          or (key.0 == tx.user_id
            and not _rest.has(key.1)
            and grouped.get(key.1) is some(done)
            and done.has(number)))
    }

    @add_read_marks_by_number(tx, conversation, numbers)
  }

  prove every id: Text {
    if (old self).is_valid()
        and posts.all(it => (old self).has_saved_post(it))
        and (old @posts).row(id) is some(post) {
      has_post(posts, id) == posts.any(
        it => it.conversation == post.conversation and (old self).number_of(it.id) == post.number
      )
    }
  } by {
    number_names_one_post(old self, posts, id)
  }
}

fn State.add_read_marks_by_number(
  edit self,
  tx: saved_state.Tx,
  conversation: Text,
  numbers: [Int],
) {
  claim @differs_only_in_read_marks(old self)
  claim every key: (Text, Text), number: Int {
    @has_read_mark_by_number(key, number)
      == ((old self).has_read_mark_by_number(key, number)
        or (key.0 == tx.user_id and key.1 == conversation and numbers.has(number)))
  }

  var marks = @read_marks.get((tx.user_id, conversation)) else ReadMarks {}
  if numbers.all(it => marks.numbers.has(it)) { return }
  spec was = marks.numbers
  for done, number in numbers {
    invariant every other: Int {
      marks.numbers.has(other) == (was.has(other) or numbers[..done].has(other))
    }

    marks.numbers.add(number)
  }

  @read_marks.put((tx.user_id, conversation), marks)
}

fn State.numbers_by_conversation(self, posts: [VisiblePost]) -> Map<Text, List<Int>> {
  claim every conversation: Text, number: Int {
    (result.get(conversation) is some(own) and own.has(number))
      == posts.any(it => it.conversation == conversation and @number_of(it.id) == number)
  }

  var numbers = Map<Text, List<Int>>()
  for done, post in posts {
    invariant every conversation: Text, number: Int {
      (numbers.get(conversation) is some(own) and own.has(number))
        == posts[..done].any(it => it.conversation == conversation and @number_of(it.id) == number)
    }

    numbers.get_or_insert(post.conversation, []).push(@saved_number(post))
  }

  numbers
}

pub spec fn State.has_read_mark(self, member: Text, id: Text) -> Bool {
  @posts.row(id) is some(post)
    and @has_read_mark_by_number((member, post.conversation), post.number)
}

// `key` is the reader and the conversation.
spec fn State.has_read_mark_by_number(self, key: (Text, Text), number: Int) -> Bool {
  @read_marks.row(key) is some(marks) and marks.numbers.has(number)
}

pub spec fn State.differs_only_in_read_marks(self, was: State) -> Bool {
  identical(self, State { ..was, read_marks: @read_marks })
}

fn State.saved_number(self, visible: VisiblePost) -> Int {
  @posts.read(visible.id, post => post.number) else panic("a post is never removed")
}
