// How the saved posts fit together. The lists of posts go by the indexes and make one pass, so a
// post that was out of place would be hidden from those who may see it.
part of state

// Every post is in its place. A start checks this, and no mutation can make it false.
pub spec fn State.is_valid(self) -> Bool {
  every id: Text {
    if @posts.row(id) is some(post) { @follows_parent(id, post) and @has_own_number(id, post) }
  }
}

spec fn State.follows_parent(self, id: Text, post: Post) -> Bool {
  if not (0 <= post.number < @posts.size()) { return false }
  parent_id = post.parent else return post.conversation == id
  @posts.row(parent_id) is some(parent)
    and parent.number < post.number
    and parent.comic == post.comic
    and parent.conversation == post.conversation
}

spec fn State.has_own_number(self, id: Text, post: Post) -> Bool {
  every other_id: Text {
    if other_id != id and @posts.row(other_id) is some(other) {
      post.comic != other.comic or post.number != other.number
    }
  }
}

spec fn State.is_in_its_conversations_comic(self, id: Text) -> Bool {
  if @posts.row(id) is some(post) { @posts.row(post.conversation)?.comic == post.comic }
}

proof fn stays_in_one_comic(db: State, id: Text) {
  require db.is_valid()
  claim db.is_in_its_conversations_comic(id)
  decreases db.number_of(id)

  if db.posts.row(id)?.parent is some(parent) { stays_in_one_comic(db, parent) }
}

// Read marks go by a conversation and a number, which no two posts share.
proof fn number_names_one_post(db: State, posts: [VisiblePost], id: Text) {
  require db.is_valid() and posts.all(it => db.has_saved_post(it))
  claim if db.posts.row(id) is some(post) {
    has_post(posts, id) == posts.any(
      it => it.conversation == post.conversation and db.number_of(it.id) == post.number
    )
  }

  // A number is only unique within its comic.
  stays_in_one_comic(db, id)
  prove every other in posts { db.is_in_its_conversations_comic(other.id) } by {
    stays_in_one_comic(db, other.id)
  }
}

pub proof fn new_state_is_valid() { claim State {}.is_valid() and State {}.has_timely_ticks() }

fn State.are_all_in_place(self) -> Bool {
  claim if result { @is_valid() }

  for (id, post) in @posts.all().to_list() {
    if not @is_in_place(id, post) { return false }
  }

  true
}

fn State.is_in_place(self, id: Text, post: Post) -> Bool {
  claim if result and @posts.row(id) == post {
    @follows_parent(id, post) and @has_own_number(id, post)
  }

  if not (0 <= post.number < @posts.size()) { return false }
  if @posts.count_by(it => it.comic, (post.comic, post.number)) != 1 { return false }
  parent_id = post.parent else return post.conversation == id
  parent = @posts.get(parent_id) else return false
  parent.number < post.number
    and parent.comic == post.comic
    and parent.conversation == post.conversation
}

// ## Finding posts

fn State.ids_in_comic(self, comic: Int) -> List<Text> {
  claim every id: Text { result.has(id) == (@posts.row(id)?.comic == comic) }
  claim @are_in_order(result)

  @posts.all_by(it => it.comic).under(comic).keys()
}

fn State.ids_in_conversation(self, conversation: Str) -> List<Text> {
  claim every id: Text {
    result.has(id) == (@posts.row(id)?.conversation == conversation)
  }

  claim @are_in_order(result)

  @posts.all_by(it => it.conversation).under(conversation).keys()
}

spec fn State.number_of(self, id: Text) -> Int { @posts.row(id)?.number else 0 }

spec fn State.are_in_order(self, ids: [Text]) -> Bool {
  every later in 0..ids.size {
    every earlier in 0..later { @number_of(ids[earlier]) <= @number_of(ids[later]) }
  }
}
