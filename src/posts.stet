// Writing posts and replies.
import codec
import server/backend { After, Tx, User }
import ../share/chapters { Chapters }
import ./state { State, Words }

pub type Title = state.Title
pub type Body = state.Body

// Starts a conversation, and returns its id.
export mutation begin(
  _user: User,
  comic: Int,
  gives_away: Chapters,
  title: Title,
  body: Body,
) -> After<NewPost, Text> {
  After(NewPost { id: new_id(), comic, parent: none, words: Words { title, body }, gives_away })
}

// `gives_away` only needs the chapters that the parent doesn't already depend on.
export mutation reply(
  _user: User,
  comic: Int,
  parent: Text,
  gives_away: Chapters,
  body: Body,
) -> After<NewPost, Text> {
  After(NewPost { id: new_id(), comic, parent, words: Words { title: none, body }, gives_away })
}

// The store's own ids start with a counter, whose gaps would count the hidden posts.
fn new_id() -> Text { codec.hex(Random.bytes(12)) }

data NewPost { id: Text, comic: Int, parent: Text?, words: Words, gives_away: Chapters }

NewPost is backend.Change {
  fn save(self, user: User, edit db: State, edit tx: Tx) -> Text {
    db.add_post(tx, db.reader(user, @comic), @id, @parent, @words, @gives_away)
    @id
  }
}
