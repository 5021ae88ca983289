// What scenes start from. `add_comic` and `fill_board` suit one that brings its own members, and a
// `Board` has four members and whatever editions the scene needs.
import server/scenarios { TestClient }
import ./account { joined }
import ./catalog { EditionDetails, Format, ReleaseNumber }
import ./comics { Comic }
import ./people { invited }
import ./posts { answer, begin_talk, Body, post_path, Title }
import ./reading { catch_up }
import ./state { Name }

// ## The sample comic

// The ids of the comic that most scenes use, and of its editions.
pub data Sample { id: Int, magazine: Int, books: Int, english: Int }

// | Edition   | Releases                                                     |
// | magazine  | Issues 1 to 12 have chapters 1 to 12, and Issue 13 has S1    |
// | books     | Volume 1 has 1-4, and Volume 2 has 5-8 and S1                |
// | english   | Volume 1 has 1-5, and Volume 2 has 6-10, with no side story  |
pub fn add_comic(editor: TestClient, title: Name = "Tidewalker") -> Sample {
  id = editor.send(Server.comics.add(Comic { title }))
  magazine = editor.send(Server.catalog.add_edition(id, named("Weekly Comet", :magazine)))
  books = editor.send(Server.catalog.add_edition(id, named("Comet Books", :books)))
  english = editor.send(Server.catalog.add_edition(id, named("English", :translation)))
  editor.send(Server.catalog.add_releases(id, magazine, 1, "1-12, S1", 1))
  editor.send(Server.catalog.add_releases(id, books, 1, "1-4", none))
  editor.send(Server.catalog.add_releases(id, books, 2, "5-8, S1", none))
  editor.send(Server.catalog.add_releases(id, english, 1, "1-10", 5))
  Sample { id, magazine, books, english }
}

pub fn named(name: Name, format: Format) -> EditionDetails { EditionDetails { name, format } }

// Ann has read everything, and has written these. Returns the id of "Harbor".
//
//     Welcome (no spoilers)
//     Harbor (2)
//       Lovely art (3)
//       It burns down (6)
//         I cried
//     The flood (7)
//     Cat story (S1)
//     Finale (12)
pub fn fill_board(ann: TestClient, comic: Sample) -> Text {
  harbor = begin_talk(ann, comic.id, "Harbor", "2")
  _ = answer(ann, comic.id, harbor, "Lovely art", "3")
  _ = begin_talk(ann, comic.id, "Welcome", "")
  _ = begin_talk(ann, comic.id, "The flood", "7")
  _ = begin_talk(ann, comic.id, "Cat story", "S1")
  _ = begin_talk(ann, comic.id, "Finale", "12")
  _ = answer(ann, comic.id, answer(ann, comic.id, harbor, "It burns down", "6"), "I cried", "")
  harbor
}

// ## A board with its members

// Ed is an editor. `posts` has each post's id, by its title or a reply's text.
pub data Board {
  comic: Int,
  books: Int,
  ed: TestClient,
  ann: TestClient,
  bo: TestClient,
  cy: TestClient,
  posts: Map<Text, Text> = Map(),
}

// Tidewalker has one edition, Books, with these volumes. Nobody has ticked or written anything.
pub fn Board.new(volumes: [(ReleaseNumber, Text)]) -> Board {
  (ed, _) = invited("ed", :editor)
  comic = ed.send(Server.comics.add(Comic { title: "Tidewalker" }))
  books = add_volumes(ed, comic, "Books", volumes)
  Board { comic, books, ed, ann: joined("Ann"), bo: joined("Bo"), cy: joined("Cy") }
}

// Books has Volume 1 (1-4), Volume 2 (5-8, S1) and Volume 3 (9-12). Cy has ticked the first two,
// and the others all three.
//
//     Harbor (2), by Ann
//       lovely art
pub fn Board.with_harbor() -> Board {
  var board = Board([(1, "1-4"), (2, "5-8, S1"), (3, "9-12")])
  for member in [copy board.ed, copy board.ann, copy board.bo] {
    catch_up(member, board.comic, board.books, 3)
  }

  catch_up(board.cy, board.comic, board.books, 2)
  board.begin("Harbor", "2")
  board.reply("Harbor", "lovely art", "")
  board
}

// Books has Volume 1 (1-4) and Volume 2 (5-8, S1), and English has Volume 1 (5-8) and Volume 2
// (1-6). Ann has ticked both volumes of Books, Bo only its first, and Cy nothing.
//
//     Harbor (2), by Ann
pub fn Board.with_translation() -> Board {
  var board = Board([(1, "1-4"), (2, "5-8, S1")])
  _ = board.add_edition("English", [(1, "5-8"), (2, "1-6")])
  catch_up(board.ann, board.comic, board.books, 2)
  catch_up(board.bo, board.comic, board.books, 1)
  board.begin("Harbor", "2")
  board
}

pub fn Board.add_edition(self, name: Name, volumes: [(ReleaseNumber, Text)]) -> Int {
  add_volumes(@ed, @comic, name, volumes)
}

fn add_volumes(
  editor: TestClient,
  comic: Int,
  name: Name,
  volumes: [(ReleaseNumber, Text)],
) -> Int {
  edition = editor.send(Server.catalog.add_edition(comic, named(name, :books)))
  for (number, contents) in volumes {
    editor.send(Server.catalog.add_releases(comic, edition, number, contents, none))
  }

  edition
}

pub fn Board.edition(self, name: Str) -> Int {
  editions = @ed.send(Server.catalog.of_comic(@comic)).editions
  editions.first_where(it => it.details.name == name)?.id else panic("it's been added")
}

// Ann is the author of what these two write.
pub fn Board.begin(edit self, title: Title, gives_away: Str) {
  @posts[title] = begin_talk(@ann, @comic, title, gives_away)
}

pub fn Board.reply(edit self, parent: Str, body: Body, gives_away: Str) {
  @posts[body] = answer(@ann, @comic, @id_of(parent), body, gives_away)
}

pub fn Board.id_of(self, post: Str) -> Text { @posts.get(post) else panic("it's been written") }

pub fn Board.path_of(self, post: Str) -> Text { post_path(@comic, @id_of(post)) }
