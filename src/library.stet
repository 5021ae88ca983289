// Every comic, with where the member stands in each.
part proofs/library

import unicode
import server/backend { User }
import ./comics { Comic }
import ./state { State }
import ./threads

// `unread` and `reported` count conversations, and not posts.
pub data ListedComic {
  key id: Int,
  comic: Comic,
  chapters: Int,
  finished: Int,
  conversations: Int,
  unread: Int,
  reported: Int,  // This is 0 unless the member is an editor.
}

export query list(user: User, db: State) -> List<ListedComic> {
  listed = db.comics.all().to_list().map(((id, comic)) => card(db, user, id, comic))
  listed.sorted_by(it => unicode.name_key(it.comic.title))
}

fn card(db: State, user: User, id: Int, comic: state.Comic) -> ListedComic {
  reader = db.reader(user, id) catch _ { panic("the comic is in the catalog") }
  visible = threads.of_comic(db, reader)
  ListedComic {
    id,
    comic: comics.shown(comic),
    chapters: db.listed(id).count(),
    finished: reader.finished.count(),
    conversations: visible.size,
    unread: visible.map(it => it.unread(db, reader)).count(ids => not ids.is_empty()),
    reported: if state.is_editor(user) {
      visible.map(it => it.has_reports(db)).count(it => it)
    } else {
      0
    },
  }
}
