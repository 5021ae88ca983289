// The list of a comic's conversations. A section's list is made in the same way.
part proofs/talk

import text_search
import server/backend { User }
import ../share/chapters { Chapters }
import ../share/filtering { Filter, Search }
import ./state { Reader, State, VisiblePost }
import ./threads { Thread }
import ./unlocked { Gain }

pub data Preview { author: Text, written_at: Moment, excerpt: Text }

// In a section, all that comes after `opening` goes by that section's posts. Its cards give the
// last two counts in place of `reply_count` and `gain`.
pub data Summary {
  key id: Text,
  title: Text,
  needs: Chapters,
  opening: Preview?,  // This is none if it has been deleted or reported.
  reply_count: Int,
  latest_reply: Preview?,
  gain: Gain,
  unread_count: Int,
  post_count: Int,
  unlocked_count: Int,
}

// How many conversations a filter lets through.
pub data Count { key filter: Filter, count: Int }

pub data TalkPage {
  conversations: List<Summary>,
  counts: List<Count>,
  page: Size,
  page_count: Size,
}

const page_size = 20
const excerpt_chars = 160

// A conversation, with what the filters ask about it.
data Entry { thread: Thread, gain: Gain, unread_count: Int, has_own_post: Bool, has_reports: Bool }

fn Entry.passes(self, filter: Filter) -> Bool {
  match filter {
    :everything => true
    :unlocked => @gain is not :nothing
    :unread => @unread_count > 0
    :own => @has_own_post
    :reported => @has_reports
  }
}

// A page that's out of range gives the nearest one, since unticking a volume can shorten the list.
export query list(
  user: User,
  db: State,
  comic: Int,
  show: Filter = :everything,
  search: Search = "",
  page: Int = 1,
) -> TalkPage {
  reader = db.reader(user, comic)
  list_of(db, user, reader, threads.of_comic(db, reader), show, search, page)
}

pub fn list_of(
  db: State,
  user: User,
  reader: Reader,
  take visible: List<Thread>,
  show: Filter,
  search: Search,
  page: Int,
) -> TalkPage {
  page_of(db, user, entries(db, reader, matching(db, visible, search)), show, page)
}

fn matching(db: State, take visible: List<Thread>, search: Search) -> List<Thread> {
  claim every thread in result { (old visible).has(thread) }

  folded = text_search.fold(search)
  wanted = folded.words().list()
  if wanted.is_empty() { return visible }

  // The proof in privacy.stet can follow `map` through a table's reads, but not `filter`.
  visible.map(it => if it.mentions(db, wanted) { some(it) } else { none }).filter_map(it => it)
}

fn page_of(db: State, user: User, take found: List<Entry>, show: Filter, page: Int) -> TalkPage {
  offered = Filter.all.filter(it => it is not :reported or state.is_editor(user))
  counts = offered.map(filter => Count { filter, count: found.count(it => it.passes(filter)) })
  found.retain(it => it.passes(show))

  page_count = max(found.size.ceil_div(page_size), 1)
  nearest = page.clamp(1, page_count)
  on_page = found[(nearest - 1) * page_size..min(nearest * page_size, found.size)]
  TalkPage { conversations: on_page.map(it => summary(db, it)), counts, page: nearest, page_count }
}

fn entries(db: State, reader: Reader, visible: [Thread]) -> List<Entry> {
  claim every entry in result { visible.has(entry.thread) }

  visible.map(thread => entry_for(db, reader, thread))
}

fn entry_for(db: State, reader: Reader, thread: Thread) -> Entry {
  Entry {
    gain: unlocked.gain_in(db, thread),
    unread_count: thread.unread(db, reader).size,
    has_reports: thread.has_reports(db),
    has_own_post: thread.posts.any(post => post.is_by(reader) and not db.is_deleted(post)),
    thread,
  }
}

fn summary(db: State, entry: Entry) -> Summary {
  thread = entry.thread
  opening = thread.opening()
  posts = thread.posts.filter(post => not db.is_deleted(post))
  replies = posts.filter(post => post.parent is not none)
  Summary {
    id: opening.id,
    title: thread.title(db),
    needs: db.given_away_by(opening),
    opening: preview(db, opening),
    reply_count: replies.size,
    latest_reply: latest_preview(db, replies),
    gain: entry.gain,
    unread_count: entry.unread_count,
    post_count: posts.size,
    unlocked_count: posts.count(post => post.is_unlocked),
  }
}

fn latest_preview(db: State, replies: [VisiblePost]) -> Preview? {
  preview(db, try replies.last_where(post => db.reported_for(post).is_empty()))
}

fn preview(db: State, post: VisiblePost) -> Preview? {
  body = try db.words_of(post)?.body
  if not db.reported_for(post).is_empty() { return none }
  Preview { author: db.author_of(post), written_at: post.written_at, excerpt: excerpt(body) }
}

fn excerpt(body: Str) -> Text {
  var start = "", count = 0
  for char in body.trim().chars {
    if count == excerpt_chars { return "{start.trim()}…" }
    start.push_char(char)
    count += 1
  }

  start
}
