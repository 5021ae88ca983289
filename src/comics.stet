// The comics that the board is about.
import calls { Edit }
import unicode
import server/backend { Tx }
import ./state { check_editor, State }

pub type Name = state.Name
pub type Blurb = state.Blurb
pub type Color = state.Color

pub data Comic { title: Name, blurb: Blurb = "", color: Color = :red }

pub fn shown(saved: state.Comic) -> Comic {
  Comic { title: saved.title, blurb: saved.blurb, color: saved.color }
}

export mutation add(edit db: State, edit tx: Tx, comic: Comic) -> Int {
  check_editor(tx.role)
  id = db.new_catalog_id()
  save(edit db, id, comic)
  id
}

export mutation update(edit db: State, edit tx: Tx, id: Int, change: Edit<Comic>) -> Comic {
  check_editor(tx.role)
  comic = change.over(shown(db.comic(id)))
  save(edit db, id, comic)
  comic
}

fn save(edit db: State, id: Int, comic: Comic) {
  for row in db.comics.all() {
    if row.key() != id and unicode.name_key(row.value().title) == unicode.name_key(comic.title) {
      fail calls.invalid("There's already a comic with that title.", field: "title")
    }
  }

  db.comics.put(id, state.Comic { title: comic.title, blurb: comic.blurb, color: comic.color })
}
