// What the links in a conversation read. A post is saved as it was typed, and its links are worked
// out for each reader, so they follow later changes and never name a hidden post.
part proofs/links

import error
import settings
import server/backend { User }
import ../share/addresses { Target }
import ./state { Reader, State, VisiblePost, Words }
import ./threads { Thread }

pub data Link { to: Target, label: Text }

// Returns a link for each address in the conversation that the caller could open. The page leaves
// out those on other sites, since only it knows its own host. `id` is as for conversations.get.
export query in_conversation(user: User, db: State, comic: Int, id: Text) -> List<Link> {
  in_thread(db, user, threads.opened_by(db, db.reader(user, comic), id))
}

fn in_thread(db: State, user: User, thread: Thread) -> List<Link> {
  named = ids_by_comic(thread.posts.map(post => db.words_of(post)))
  named.map(((linked_comic, ids)) => to_posts(db, user, linked_comic, ids)).flat_map(it => it)
}

// An address may have been copied by someone who calls the board by another of its names.
export query board_names(_user: User) -> List<Text> {
  names = settings.list("HOSTS") catch invalid { fail error.other("links: {invalid}") }
  names else []
}

fn ids_by_comic(written: [Words?]) -> List<(Int, List<Text>)> {
  var ids = Map<Int, List<Text>>()
  for words in written {
    for piece in addresses.split(words?.body else continue) {
      Target { comic, id } = piece.address?.target else continue
      ids.get_or_insert(comic, []).push(id)
    }
  }

  ids.map((comic, own) => (comic, own))
}

// This goes by conversation, since a thousand links may all lead into the same long one.
pub fn to_posts(db: State, user: User, comic: Int, ids: [Text]) -> List<Link> {
  claim if db.is_valid() {
    every link in result {
      link.to.comic == comic and ids.has(link.to.id) and db.is_shown_to(user.id, link.to.id)
    }
  }

  reader = db.reader(user, comic) catch _ { return [] }  // There's no such comic.
  wanted = Set.of(ids)
  conversations = Set.of(db.conversations_of(reader, ids)).into_list()
  conversations.map(it => to_conversation(db, reader, it, wanted)).flat_map(it => it)
}

fn to_conversation(db: State, reader: Reader, id: Str, wanted: Set<Text>) -> List<Link> {
  claim if db.is_valid() {
    every link in result {
      link.to.comic == reader.comic and wanted.has(link.to.id) and db.may_see(reader, link.to.id)
    }
  }

  thread = threads.one(db, reader, id) catch _ { return [] }  // There's nothing left in it.
  labeled(db, reader.comic, thread.posts, wanted, thread.title(db))
}

fn labeled(
  db: State,
  comic: Int,
  posts: [VisiblePost],
  wanted: Set<Text>,
  title: Str,
) -> List<Link> {
  links = posts.map(post => {
    if not wanted.has(post.id) or not threads.has_address(db, post) { return none }
    label: Text = if post.parent is none {
      title
    } else {
      "{db.author_of(post)}'s reply in {title}"
    }

    some(Link { to: Target { comic, id: post.id }, label })
  })

  links.filter_map(it => it)
}
