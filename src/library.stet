// Every comic, with where the member stands in each.
import unicode
import server/backend { User }
import ./comics { Comic }
import ./state { State }
import ./threads

// `unread` and `reported` count conversations, and not posts.
pub data ListedComic {
  key id: Int,
  comic: Comic,
  chapters: Int,
  finished: Int,
  conversations: Int,
  unread: Int,
  reported: Int,  // This is 0 unless the member is an editor.
}

export query list(user: User, db: State) -> List<ListedComic> {
  var listed = List<ListedComic>()
  for row in db.comics.all() {
    reader = db.reader(user, row.key())
    visible = threads.of_comic(db, reader)
    listed.push(ListedComic {
      id: row.key(),
      comic: comics.shown(row.value()),
      chapters: db.listed(row.key()).count(),
      finished: reader.finished.count(),
      conversations: visible.size,
      unread: visible.count(thread => not thread.unread(db, reader).is_empty()),
      reported: if state.is_editor(user) { visible.count(it => it.has_reports(db)) } else { 0 },
    })
  }

  listed.sorted_by(it => unicode.name_key(it.comic.title))
}
