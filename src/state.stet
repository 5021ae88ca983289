// What the server saves. Rows are held in memory, and each change is synced to a log on disk before
// the reply is sent. access.stet says who may see and do what, and rules.stet what no change may
// do.
part access, rules

import calls
import server/backend { User }
import server/members
import server/saved_state
import server/store
import ./roles { Role }

// A form shows the message that follows each `where`.
pub type UserName = Text
  where not it.is_blank() and it.char_count() <= 100, "Enter a name of up to 100 characters."

pub type Name = Text
  where not it.is_blank() and it.char_count() <= 80, "Enter a name of up to 80 characters."

pub type Blurb = Text where it.char_count() <= 300, "Keep the blurb to 300 characters."
pub type Color = red | orange | green | teal | blue | violet

pub data Comic { title: Name, blurb: Blurb, color: Color }

pub type State {
  // By user id. Show these to others, and not email addresses.
  pub names: store.Table<Text, UserName> = store.Table(),

  // The catalog, which every member may read.
  pub comics: store.Table<Int, Comic> = store.Table(),
  last_catalog_id: Int = 0,
}

pub State is store.Tables

pub const database = saved_state.Database<State>.new()

// Users sign in with an email address that they've shown is theirs. Their session is in a cookie.
pub const store_options: saved_state.Options = saved_state.Options {
  members: members.Options {
    token_transport: :cookie,
    names: :confirmed_emails,
    // So that an admin who leaves can be removed by another.
    top_role: Role.admin.rank(),
  },
}

// The catalog counts for itself, since the gaps between the store's own ids would show how many
// hidden posts had been written in between.
pub fn State.new_catalog_id(edit self) -> Int {
  @last_catalog_id += 1
  @last_catalog_id
}
