// Who may see and do what. Queries and mutations get their rows from these functions, and don't
// test the caller themselves.
part of state

// ## The catalog
// Every member may read it, and editors keep it.

pub fn is_editor(user: User) -> Bool { user.role >= Role.editor.rank() }

pub fn check_editor(rank: Int) {
  if rank < Role.editor.rank() { fail calls.forbidden("Only editors can do that.") }
}

pub fn State.comic(self, id: Int) -> Comic {
  @comics.get(id) else fail calls.not_found("There's no such comic.")
}

pub fn State.edition(self, comic: Int, id: Int) -> Edition {
  @editions.get((comic, id)) else fail calls.not_found("An editor has removed that edition.")
}

pub fn State.release(self, key: ReleaseKey) -> Release {
  @releases.get(key) else fail calls.not_found("An editor has removed that issue or volume.")
}
