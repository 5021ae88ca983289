// Writing, editing and deleting one's own posts.
import calls { Edit }
import codec
import server/backend { After, Tx, User }
import server/rate
import ../share/chapters { Chapters }
import ../share/notation
import ./state { OwnHiddenPost, State, Words }

pub type Title = state.Title
pub type Body = state.Body

// `gives_away` has the chapters as they were picked, such as "1-4" and "S1".
pub data Opening { title: Title, body: Body, gives_away: List<Text> = [] }

// A reply only has to declare what its parent doesn't already depend on.
pub data Reply { body: Body, gives_away: List<Text> = [] }

// Starts a conversation, and returns its id.
export mutation begin(user: User, comic: Int, post: Opening) -> After<NewPost, Text> {
  claim if succeeds { result.value.is_as_sent(comic, none, post.gives_away) }

  // A field that was overlooked mustn't pass for "no spoilers".
  claim if succeeds and result.value.gives_away.is_empty() {
    post.gives_away.any(it => it.equals_no_case_ascii(notation.nothing))
  }

  gives_away = declared(post.gives_away)
  if gives_away.is_empty() and not post.gives_away.any(it => notation.is_nothing(it)) {
    fail calls.invalid(
      "Say which chapters this gives away, or pick “Nothing”.",
      field: "gives_away",
    )
  }

  words = Words { title: post.title, body: post.body }
  After(NewPost(user, comic, none, words, gives_away))
}

export mutation reply(user: User, comic: Int, parent: Text, post: Reply) -> After<NewPost, Text> {
  claim if succeeds { result.value.is_as_sent(comic, parent, post.gives_away) }

  words = Words { title: none, body: post.body }
  After(NewPost(user, comic, parent, words, declared(post.gives_away)))
}

// `gives_away` has only the chapters to add, so it's always empty in what's saved.
pub data Revision { title: Title?, body: Body, gives_away: List<Text> = [] }

export mutation revise(
  edit db: State,
  edit tx: Tx,
  comic: Int,
  id: Text,
  change: Edit<Revision>,
) -> Revision {
  claim db.differs_only_in_post(old db, id)

  reader = db.writer(tx, comic)
  saved = db.current_words(db.post_to_revise(reader, id))
  typed = change.over(Revision { title: saved.title, body: saved.body })
  if (typed.title is none) != (saved.title is none) {
    fail calls.invalid("A conversation needs a title, and a reply can't have one.", field: "title")
  }

  is_edited = saved.is_edited or typed.title != saved.title or typed.body != saved.body
  words = Words { title: typed.title, body: typed.body, is_edited }
  db.revise_post(tx, reader, id, words, declared(typed.gives_away))
  Revision { title: typed.title, body: typed.body }
}

export mutation delete(edit db: State, edit tx: Tx, id: Text) {
  claim db.differs_only_in_post(old db, id)
  claim if succeeds { not db.has_words(id) }

  db.delete_own_post(tx, id)
}

// A member's own post is hidden if they untick a release, or if chapters are added to it or above
// it.
export query own_hidden(user: User, db: State, comic: Int) -> List<OwnHiddenPost> {
  db.own_hidden_posts(db.reader(user, comic))
}

pub fn declared(picked: [Text]) -> Chapters {
  notation.parse_picked(picked) else fail calls.invalid(notation.hint, field: "gives_away")
}

// Every post stays in memory and slows its comic's lists for good, even once it's deleted.
const daily_posts = rate.Rate { name: "posts", n: 500, per: 24h }

data NewPost { id: Text, comic: Int, parent: Text?, words: Words, gives_away: Chapters }

fn NewPost.new(
  user: User,
  comic: Int,
  parent: Text?,
  words: Words,
  gives_away: Chapters,
) -> NewPost {
  if not state.is_editor(user) and not rate.spend(daily_posts, user.id, 1) {
    fail calls.invalid("You can write up to {daily_posts.n} posts in 24 hours. Try again later.")
  }

  // The store's own ids start with a counter, whose gaps would count the hidden posts.
  NewPost { id: codec.hex(Random.bytes(12)), comic, parent, words, gives_away }
}

spec fn NewPost.is_as_sent(self, comic: Int, parent: Text?, picked: [Text]) -> Bool {
  @comic == comic and @parent == parent and notation.parse_picked(picked) == @gives_away
}

NewPost is backend.Change {
  fn save(self, _user: User, edit db: State, edit tx: Tx) -> Text {
    claim db.differs_only_in_post(old db, @id)
    claim if succeeds { db.has_saved(@id, @comic, @parent, @words, @gives_away) }

    db.add_post(tx, db.writer(tx, @comic), @id, @parent, @words, @gives_away)
    @id
  }
}
