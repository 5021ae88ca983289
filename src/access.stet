// Who may see and do what. Queries and mutations get their rows from these functions, and don't
// test the caller themselves.
part of state

// ## The catalog
// Every member may read it, and editors keep it.

pub fn is_editor(user: User) -> Bool { user.role >= Role.editor.rank() }

pub fn check_editor(rank: Int) {
  if rank < Role.editor.rank() { fail calls.forbidden("Only editors can do that.") }
}

pub fn State.comic(self, id: Int) -> Comic {
  @comics.get(id) else fail calls.not_found("There's no such comic.")
}

pub fn State.edition(self, comic: Int, id: Int) -> Edition {
  @editions.get((comic, id)) else fail calls.not_found("An editor has removed that edition.")
}

pub fn State.release(self, key: ReleaseKey) -> Release {
  @releases.get(key) else fail calls.not_found("An editor has removed that issue or volume.")
}

// ## Readers

// A caller, and how far they've got in one comic. Only this module can make one, so a query can't
// ask as someone else, or as someone who has read more.
pub check Reader { id: Text, pub readonly comic: Int, pub readonly finished: Chapters }

pub fn State.reader(self, user: User, comic: Int) -> Reader {
  claim if succeeds { result.id == user.id and result.comic == comic }
  claim if succeeds {
    every chapter: Chapter {
      result.finished.has(chapter) == @has_finished(user.id, comic, chapter)
    }
  }

  _ = @comic(comic)
  Reader { id: user.id, comic, finished: chapters_in(@finished_releases(user.id, comic)) }
}

// Returns the releases that the reader has ticked, in the order in which they did so.
pub fn State.history(self, reader: Reader) -> List<FinishedRelease> {
  @finished_releases(reader.id, reader.comic).sorted_by(it => it.turn)
}
