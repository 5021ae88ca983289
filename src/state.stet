// What the server saves. Rows are held in memory, and each change is synced to a log on disk before
// the reply is sent. access.stet says who may see and do what, and rules.stet what no change may
// do.
part access
part listings
part lookalikes
part moderating
part proofs/state
part read_marks
part rules
part structure
part ticks
part visibility
part writing

import calls
import unicode
import server/backend { User }
import server/members
import server/saved_state
import server/store
import ../share/chapters { Chapter, Chapters }
import ../share/notation
import ../share/placing { Section }
import ../share/reporting
import ./naming
import ./roles { Role }

// A form shows the message that follows each `where`.
pub type UserName = Text
  where not it.is_blank() and it.char_count() <= 100, "Enter a name of up to 100 characters."

// Each admin who is added at startup has this name, and nobody else gets it.
pub const admin_name: UserName = "Admin"

// This isn't unique, since those admins share a name, and so may accounts from before the rule.
pub data NameIndexes { name: store.Index<Text> }

pub NameIndexes is store.Indexes<Text, UserName> {
  fn add_keys(edit self, _id: Text, name: UserName) { @name.add(naming.key_of(name)) }
}

pub type Name = Text
  where not it.is_blank() and it.char_count() <= 80, "Enter a name of up to 80 characters."

pub type Blurb = Text where it.char_count() <= 300, "Keep the blurb to 300 characters."
pub type Color = red | orange | green | teal | blue | violet

pub data Comic { title: Name, blurb: Blurb, color: Color }

pub table Format | label: Str        | unit: Str {
  magazine       | "Magazine"        | "Issue"
  books          | "Collected books" | "Volume"
  translation    | "Translation"     | "Volume"
}

pub data Edition { name: Name, format: Format }

pub type ReleaseNumber = Int where 0 <= it <= 999_999, "Enter a number from 0 to 999,999."

// An issue or a volume.
pub data Release { chapters: Chapters }

// What a release listed before each correction or removal, oldest first.
data EarlierListings { listings: List<Chapters> }

// A release's comic, its edition, and its number there.
pub type ReleaseKey = (Int, Int, Int)

// A reader's word that they've finished a release, with the chapters that it listed then. A later
// tick of theirs has a higher `turn`. `listing` is how many earlier listings the release had.
data Tick { chapters: Chapters, turn: Int, listing: Size = 0 }

// Where a post stands, and what it gives away. It also depends on all that the posts above it give
// away. That isn't copied here, so a chapter which is added to a post covers its replies at once.
data Post {
  comic: Int,
  conversation: Text,  // The id of the opening post.
  parent: Text?,
  number: Int,  // This counts all posts, hidden ones too, so it's never sent.
  author_id: Text,
  written_at: Moment,
  gives_away: Chapters,
}

// Both go in the order of writing, which puts each post after its parent.
data PostIndexes { comic: store.Index<(Int, Int)>, conversation: store.Index<(Text, Int)> }

PostIndexes is store.Indexes<Text, Post> {
  fn add_keys(edit self, _id: Text, post: Post) {
    @comic.add((post.comic, post.number))
    @conversation.add((post.conversation, post.number))
  }
}

pub type Title = Text
  where not it.is_blank() and it.char_count() <= 120, "Enter a title of up to 120 characters."

pub type Body = Text
  where not it.is_blank() and it.char_count() <= 5_000,
    "Write something, in up to 5,000 characters."

// What a post says. Only an opening post has a title.
pub data Words { title: Title?, body: Body, is_edited: Bool = false }

// The numbers of the posts in one conversation that a reader has read. A time wouldn't do, since a
// reply that has just been unlocked may be years old.
data ReadMarks { numbers: Set<Int> = Set() }

ReadMarks is store.Row { numbers as "seen" }

pub type Reason = spoiler | abuse

// A report has no text, which could spoil the editor who read it.
data Report { reason: Reason }

pub type State {
  // By user id. Show these to others, and not email addresses.
  pub names: store.Table<Text, UserName, store.InMemory, NameIndexes> = store.Table(),

  // The catalog, which every member may read.
  pub comics: store.Table<Int, Comic> = store.Table(),
  pub editions: store.Table<(Int, Int), Edition> = store.Table(),  // by comic and id
  pub releases: store.Table<ReleaseKey, Release> = store.Table(),
  earlier_listings: store.Table<ReleaseKey, EarlierListings> = store.Table(),
  last_catalog_id: Int = 0,

  // The other tables are private to this module, so a query can't read or even count their rows.
  ticks: store.Table<(Text, Int, Int, Int), Tick> = store.Table(),  // by reader and ReleaseKey
  posts: store.Table<Text, Post, store.InMemory, PostIndexes> = store.Table(),  // by id
  words: store.Table<Text, Words> = store.Table(),  // by post id, until it's deleted
  read_marks: store.Table<(Text, Text), ReadMarks> = store.Table(),  // by reader and conversation
  reports: store.Table<(Text, Text), Report> = store.Table(),  // by post id and reporter

  // The reports that editors have dismissed since each post's title or text last changed.
  dismissed: store.Table<(Text, Text), Report> = store.Table(),
}

// These are saved under the names that they first had.
pub State is store.Tables {
  earlier_listings as "histories"
  read_marks as "visits"
}

pub const database = saved_state.Database<State>.new()

// Users sign in with an email address that they've shown is theirs. Their session is in a cookie.
pub const store_options: saved_state.Options = saved_state.Options {
  members: members.Options {
    token_transport: :cookie,
    names: :confirmed_emails,
    // So that an admin who leaves can be removed by another.
    top_role: Role.admin.rank(),
  },
}

// The catalog counts for itself, since the gaps between the store's own ids would show how many
// hidden posts had been written in between.
pub fn State.new_catalog_id(edit self) -> Int {
  @last_catalog_id += 1
  @last_catalog_id
}

pub fn Edition.name_of(self, number: Int) -> Text { "{@format.unit} {number}" }

// Returns every chapter that's in one of the comic's releases.
pub fn State.listed(self, comic: Int) -> Chapters {
  chapters.joined(@releases.all().under(comic).values().flat_map(it => it.chapters.spans))
}
