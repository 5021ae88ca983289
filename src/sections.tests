import server/scenarios { TestClient }
import ./account { joined, signed_in }
import ./catalog { EditionDetails, Sample }
import ./comics { Comic }
import ./main { play }
import ./people { invited }
import ./posts { answer, begin_talk }
import ./reading { catch_up }

// | Edition | Releases                                      |
// | books   | Volume 1 has 1-4, and Volume 2 has 5-8 and S1 |
// | english | Volume 1 has 1-3, and Volume 2 has 4-6        |
//
// Ed, who is an editor, and Ann have ticked both volumes of the books. Ann has written these, with
// the conversations before the replies and "the map" last.
//
//     Welcome (no spoilers)
//       the map (4)
//     Harbor (2)
//       lovely art
//       it burns (7)
//         I cried
//     Flood (6)
//     Cat (S1)
data Board { comic: Sample, ed: TestClient, ann: TestClient, ids: Map<Text, Text> }

fn Board.new() -> Board {
  var board = Board.with_no_posts()
  board.begin("Welcome", "")
  board.begin("Harbor", "2")
  board.begin("Flood", "6")
  board.begin("Cat", "S1")
  board.reply("Harbor", "lovely art", "")
  board.reply("Harbor", "it burns", "7")
  board.reply("it burns", "I cried", "")
  board.reply("Welcome", "the map", "4")
  board
}

fn Board.with_no_posts() -> Board {
  ((ed, _), ann) = (invited("ed", :editor), joined("ann"))
  id = ed.send(Server.comics.add(Comic { title: "Tidewalker" }))
  books = add_edition(ed, id, "Books", [(1, "1-4"), (2, "5-8, S1")])
  english = add_edition(ed, id, "English", [(1, "1-3"), (2, "4-6")])
  comic = Sample { id, magazine: 0, books, english }  // There's no magazine.
  for member in [copy ed, copy ann] { catch_up(member, comic, books, 2) }
  Board { comic, ed, ann, ids: Map() }
}

fn add_edition(
  editor: TestClient,
  comic: Int,
  name: state.Name,
  volumes: [(catalog.ReleaseNumber, Text)],
) -> Int {
  id = editor.send(Server.catalog.add_edition(comic, EditionDetails { name, format: :books }))
  for (number, contents) in volumes {
    editor.send(Server.catalog.add_releases(comic, id, number, contents, none))
  }

  id
}

fn Board.begin(edit self, title: posts.Title, gives_away: Str) {
  @ids[title] = begin_talk(@ann, @comic, title, gives_away)
}

fn Board.reply(edit self, parent: Str, body: posts.Body, gives_away: Str) {
  @ids[body] = answer(@ann, @comic, @id_of(parent), body, gives_away)
}

fn Board.id_of(self, post: Str) -> Text { @ids.get(post) else panic("it's been written") }

// Returns a new member, who has ticked both volumes of the edition.
fn Board.reader_of(self, edition: Int, name: Str = "bo") -> TestClient {
  member = joined(name)
  catch_up(member, @comic, edition, 2)
  member
}

// Returns each section with its numbers of conversations, posts and unread posts.
fn Board.counts(self, member: TestClient, edition: Int) -> List<(Section, Int, Int, Int)> {
  rows = member.send(Server.sections.list(@comic.id, edition)).rows
  rows.map(it => (it.section, it.conversations, it.posts, it.unread))
}

test "each edition divides the same posts in its own way, and my own are never unread"
    with scenarios {
  play(() => {
    board = Board()
    Sample { books, english, .. } = board.comic
    bo = board.reader_of(books)
    expect board.counts(bo, books)
      == [(:no_spoilers, 1, 1, 1), (:release(1), 2, 3, 3), (:release(2), 3, 4, 4)]
    expect board.counts(bo, english) == [
      (:no_spoilers, 1, 1, 1), (:release(1), 1, 2, 2), (:release(2), 2, 2, 2),
      (:not_in_edition, 2, 3, 3),
    ]

    for edition in [books, english] {
      expect board.counts(board.ann, edition)
        == board.counts(bo, edition).map(it => (it.0, it.1, it.2, 0))
    }
  })
}

test "a section that has only hidden posts isn't listed" with scenarios {
  play(() => {
    board = Board()
    Sample { books, english, .. } = board.comic
    bo = board.reader_of(english)
    expect board.counts(bo, english)
      == [(:no_spoilers, 1, 1, 1), (:release(1), 1, 2, 2), (:release(2), 2, 2, 2)]
    expect board.counts(bo, books)
      == [(:no_spoilers, 1, 1, 1), (:release(1), 2, 3, 3), (:release(2), 1, 1, 1)]
    expect board.counts(joined("cy"), books) == [(:no_spoilers, 1, 1, 1)]
  })
}

test "the list starts at the edition of my last release, or else the first" with scenarios {
  play(() => {
    board = Board.with_no_posts()
    Sample { id, books, english, .. } = board.comic
    bo = board.reader_of(english)
    expect joined("cy").send(Server.sections.list(id)).edition == books
    expect bo.send(Server.sections.list(id)).edition == english
    expect bo.send(Server.sections.list(id, books)).edition == books
    expect bo.send(Server.sections.list(id, 99)).edition == english

    bare = board.ed.send(Server.comics.add(Comic { title: "Bare" }))
    expect bo.send(Server.sections.list(bare, books)) == Contents { edition: none, rows: [] }
  })
}
