// Every comic, with where the member stands in each.
import unicode
import server/backend { User }
import ./comics { Comic }
import ./state { State }
import ./threads

// `unread` counts conversations, and not posts.
pub data ListedComic {
  key id: Int,
  comic: Comic,
  chapters: Int,
  finished: Int,
  conversations: Int,
  unread: Int,
}

export query list(user: User, db: State) -> List<ListedComic> {
  var listed = List<ListedComic>()
  for row in db.comics.all() {
    reader = db.reader(user, row.key())
    visible = threads.of_comic(db, reader)
    listed.push(ListedComic {
      id: row.key(),
      comic: comics.shown(row.value()),
      chapters: db.listed(row.key()).count(),
      finished: reader.finished.count(),
      conversations: visible.size,
      unread: visible.count(thread => not thread.unread(db, reader).is_empty()),
    })
  }

  listed.sorted_by(it => unicode.name_key(it.comic.title))
}
