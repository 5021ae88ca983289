import calls { Seen }
import tasks
import test_tabs { becomes_true, BrowserTab, css, wait }
import server/scenarios { TestClient, kill, start }
import ./boards { Board }
import ./catalog { releases_in }
import ./comics { Comic }
import ./main { play }
import ./posts
import ./reading { catch_up, finish }
import ./reports { case_of }
import ./conversations
import ./talk { talk_list }

// | Edition | Releases                                      |
// | Books   | Volume 1 has 1-4, and Volume 2 has 5-8 and S1 |
// | English | Volume 1 has 1-3, and Volume 2 has 4-6        |
//
// Ed, who is an editor, and Ann have ticked both volumes of Books. Ann has written these, with
// the conversations before the replies and "the map" last.
//
//     Welcome (no spoilers)
//       the map (4)
//     Harbor (2)
//       lovely art
//       it burns (7)
//         I cried
//     Flood (6)
//     Cat (S1)
fn full_board() -> Board {
  var board = board_with_no_posts()
  board.begin("Welcome", "")
  board.begin("Harbor", "2")
  board.begin("Flood", "6")
  board.begin("Cat", "S1")
  board.reply("Harbor", "lovely art", "")
  board.reply("Harbor", "it burns", "7")
  board.reply("it burns", "I cried", "")
  board.reply("Welcome", "the map", "4")
  board
}

fn board_with_no_posts() -> Board {
  board = Board([(1, "1-4"), (2, "5-8, S1")])
  _ = board.add_edition("English", [(1, "1-3"), (2, "4-6")])
  for member in [copy board.ed, copy board.ann] { catch_up(member, board.comic, board.books, 2) }
  board
}

// Has Bo tick both volumes of the edition, and returns him.
fn Board.reader_of(self, edition: Int) -> TestClient {
  catch_up(@bo, @comic, edition, 2)
  @bo
}

// Returns each section with its numbers of conversations, posts and unread posts.
fn Board.counts(self, member: TestClient, edition: Int) -> List<(Section, Int, Int, Int)> {
  rows = member.send(Server.sections.list(@comic, edition)).rows
  rows.map(it => (it.section, it.conversations, it.posts, it.unread))
}

fn Board.titles(self, member: TestClient, edition: Int, section: Section) -> List<Text> {
  member.send(Server.sections.get(@comic, edition, section)).talk.conversations.map(it => it.title)
}

fn Board.open(self, member: TestClient, edition: Int, slug: Str) -> BrowserTab {
  member.open_tab("/comics/{@comic}/sections/{edition}/{slug}")
}

test "each edition divides the same posts in its own way, and my own are never unread"
    with scenarios {
  play(() => {
    board = full_board()
    (books, english) = (board.books, board.edition("English"))
    bo = board.reader_of(books)
    expect board.counts(bo, books)
      == [(:no_spoilers, 1, 1, 1), (:release(1), 2, 3, 3), (:release(2), 3, 4, 4)]
    expect board.counts(bo, english) == [
      (:no_spoilers, 1, 1, 1), (:release(1), 1, 2, 2), (:release(2), 2, 2, 2),
      (:not_in_edition, 2, 3, 3),
    ]

    expect board.titles(bo, books, :no_spoilers) == ["Welcome"]
    expect board.titles(bo, books, :release(1)) == ["Harbor", "Welcome"]
    expect board.titles(bo, books, :release(2)) == ["Flood", "Cat", "Harbor"]
    expect board.titles(bo, english, :no_spoilers) == ["Welcome"]
    expect board.titles(bo, english, :release(1)) == ["Harbor"]
    expect board.titles(bo, english, :release(2)) == ["Flood", "Welcome"]
    expect board.titles(bo, english, :not_in_edition) == ["Cat", "Harbor"]

    for edition in [books, english] {
      expect board.counts(board.ann, edition)
        == board.counts(bo, edition).map(it => (it.0, it.1, it.2, 0))
    }
  })
}

test "a section that has only hidden posts isn't listed" with scenarios {
  play(() => {
    board = full_board()
    (books, english) = (board.books, board.edition("English"))
    bo = board.reader_of(english)
    expect board.counts(bo, english)
      == [(:no_spoilers, 1, 1, 1), (:release(1), 1, 2, 2), (:release(2), 2, 2, 2)]
    expect board.counts(bo, books)
      == [(:no_spoilers, 1, 1, 1), (:release(1), 2, 3, 3), (:release(2), 1, 1, 1)]
    expect board.titles(bo, books, :release(2)) == ["Flood"]
    last = bo.send(Server.sections.get(board.comic, english, :release(2)))
    expect last.previous == :release(1) and last.next is none
    expect board.counts(board.cy, books) == [(:no_spoilers, 1, 1, 1)]
  })
}

test "a section whose posts are all hidden is sent just as one with none" with scenarios {
  play(() => {
    var board = board_with_no_posts()
    board.begin("Welcome", "")
    Board { comic, books, cy, .. } = copy board
    empty = cy.send(Server.sections.get(comic, books, :release(2)))
    expect empty.talk.conversations.is_empty() and empty.previous == :no_spoilers

    board.begin("Flood", "6")
    board.reply("Welcome", "the map", "4")
    expect cy.send(Server.sections.get(comic, books, :release(2))) == empty
  })
}

test "sections follow the catalog" with scenarios {
  play(() => {
    board = full_board()
    (comic, books, english) = (board.comic, board.books, board.edition("English"))
    bo = board.reader_of(books)
    in_books = board.counts(bo, books)
    board.ed.send(Server.catalog.add_releases(comic, english, 3, "7-8", none))
    expect board.counts(bo, english)[3..] == [(:release(3), 1, 2, 2), (:not_in_edition, 1, 1, 1)]
    expect board.titles(bo, english, :release(3)) == ["Harbor"]
    expect board.titles(bo, english, :not_in_edition) == ["Cat"]

    first = releases_in(bo, board.comic, english).filter(it => it.number == 1)
    board.ed.send(Server.catalog.remove_releases(comic, english, Seen.of(first)))
    expect board.titles(bo, english, :release(1)) fails e
      and e.message == "That issue or volume isn't in the catalog."
    expect board.counts(bo, english)
      == [(:no_spoilers, 1, 1, 1), (:release(2), 2, 2, 2), (:not_in_edition, 2, 5, 5)]
    expect board.titles(bo, english, :release(2)) == ["Flood", "Welcome"]
    expect board.titles(bo, english, :not_in_edition) == ["Harbor", "Cat"]
    expect board.counts(bo, books) == in_books

    // "Next" passes over Volume 3, which is now empty.
    expect bo.send(Server.sections.get(comic, english, :release(2))).next == :not_in_edition
  })
}

test "sections follow the posts, and a deleted one still holds its replies back" with scenarios {
  play(() => {
    board = full_board()
    Board { comic, books, .. } = board
    (bo, harbor) = (board.reader_of(books), board.id_of("Harbor"))
    board.ann.send(Server.posts.delete(board.id_of("it burns")))
    expect board.counts(bo, books)[1..] == [(:release(1), 2, 3, 3), (:release(2), 3, 3, 3)]
    expect board.titles(bo, books, :release(2)) == ["Flood", "Cat", "Harbor"]

    seen = case_of(board.ed, board.comic, harbor, harbor)
    board.ed.send(Server.reports.add_chapters(comic, seen, ["5"]))
    expect board.counts(bo, books)[1..] == [(:release(1), 1, 1, 1), (:release(2), 3, 5, 5)]
    expect board.titles(bo, books, :release(1)) == ["Welcome"]
    expect board.titles(bo, books, :release(2)) == ["Harbor", "Flood", "Cat"]
  })
}

test "sections go by the releases' numbers, whatever their chapters" with scenarios {
  play(() => {
    board = full_board()
    bo = board.reader_of(board.books)
    omnibus = board.add_edition("Omnibus", [(2, "1-6"), (1, "5-8")])
    expect board.counts(bo, omnibus) == [
      (:no_spoilers, 1, 1, 1), (:release(1), 1, 1, 1), (:release(2), 2, 5, 5),
      (:not_in_edition, 1, 1, 1),
    ]
    expect board.titles(bo, omnibus, :no_spoilers) == ["Welcome"]
    expect board.titles(bo, omnibus, :release(1)) == ["Flood"]
    expect board.titles(bo, omnibus, :release(2)) == ["Harbor", "Welcome"]
    expect board.titles(bo, omnibus, :not_in_edition) == ["Cat"]
  })
}

test "the list starts at the edition of my last release, or else the first" with scenarios {
  play(() => {
    board = board_with_no_posts()
    (comic, books, english) = (board.comic, board.books, board.edition("English"))
    bo = board.reader_of(english)
    expect board.cy.send(Server.sections.list(comic)).edition == books
    expect bo.send(Server.sections.list(comic)).edition == english
    expect bo.send(Server.sections.list(comic, books)).edition == books
    expect bo.send(Server.sections.list(comic, 99)).edition == english

    bare = board.ed.send(Server.comics.add(Comic { title: "Bare" }))
    expect bo.send(Server.sections.list(bare, books)) == Contents { edition: none, rows: [] }
  })
}

// ## A section's screen

test "a card goes by the section's posts, apart from its title and opening"
    with scenarios, test_tabs {
  play(() => {
    board = full_board()
    tab = board.open(board.reader_of(board.books), board.books, "1")
    expect tab.texts(css("hgroup > *")) == ["Volume 1", "Books, ch. 1–4"]
    expect tab.texts(css("[role=tab]")) == ["All 2", "Unlocked 0", "Unread 2", "Yours 0"]
    expect tab.texts(css("h3")) == ["Harbor", "Welcome"]
    expect tab.texts(css(".replies")) == ["2 posts", "1 post"]
    expect tab.texts(css(".unread")) == ["2 unread", "1 unread"]
    expect tab.count(css(".unlocked")) == 0
    expect tab.texts(css(".latest p")) == ["Ann lovely art", "Ann the map"]

    tab.click("Next: Volume 2")
    expect tab.texts(css("[role=tab]")) == ["All 3", "Unlocked 3", "Unread 3", "Yours 0"]
    expect tab.texts(css("h3")) == ["Flood", "Cat", "Harbor"]
    expect tab.texts(css(".excerpt")) == ["Flood", "Cat", "Harbor"]
    expect tab.texts(css(".needs")) == ["ch. 6", "side story 1", "ch. 2"]
    expect tab.texts(css(".replies")) == ["1 post", "1 post", "2 posts"]
    expect tab.texts(css(".unlocked")) == ["1 post unlocked", "1 post unlocked", "2 posts unlocked"]
    expect tab.texts(css(".latest p")) == ["Ann I cried"]
  })
}

test "a search and the Reported tab go by the section's posts, and a folded one still counts"
    with scenarios, test_tabs {
  play(() => {
    board = full_board()
    Board { comic, books, .. } = board
    bo = board.reader_of(books)
    (first, second) = (board.open(bo, books, "1"), board.open(bo, books, "2"))
    for tab in [first, second] { tab.type("Search", "burns") }
    expect becomes_true(2s, () => first.is_visible("No matches in this section"))
    expect becomes_true(2s, () => second.texts(css("h3")) == ["Harbor"])

    board.ed.send(Server.reports.set(comic, board.id_of("I cried"), :spoiler))
    expect becomes_true(2s, () => second.texts(css(".latest p")) == ["Ann it burns"])
    expect second.texts(css(".replies")) == ["2 posts"]
    second.type("Search", "cried")
    expect becomes_true(2s, () => second.is_visible("No matches in this section"))

    // The title is its opening post's.
    expect bo.send(
      Server.sections.get(comic, books, :release(2), search: "harbor")
    ).talk.counts[0].count == 0

    editors = board.open(board.ed, books, "2")
    editors.click("Reported 1")
    expect editors.texts(css("h3")) == ["Harbor"]
    editors.click("Previous: Volume 1")
    editors.click("Reported 0")
    expect editors.is_visible("No reports in this section")
  })
}

test "Previous and Next only lead to sections in which I have posts" with scenarios, test_tabs {
  play(() => {
    board = full_board()
    (books, english) = (board.books, board.edition("English"))
    tab = board.open(board.reader_of(english), english, "no-spoilers")
    expect tab.texts(css(".neighbors a")) == ["Next: Volume 1"]
    tab.click("Next: Volume 1")
    expect tab.texts(css(".neighbors a")) == ["Previous: No spoilers", "Next: Volume 2"]
    tab.click("Next: Volume 2")
    expect tab.texts(css(".neighbors a")) == ["Previous: Volume 1"]

    anns = board.open(board.ann, english, "2")
    anns.click("Next: Not in this edition")
    expect anns.texts(css("h3")) == ["Cat", "Harbor"]

    cys = board.open(board.cy, books, "2")
    expect cys.is_visible("No conversations for you in this section")
    expect cys.texts(css(".neighbors a")) == ["Previous: No spoilers"]
  })
}

test "a section's address says when its edition or release isn't in the catalog"
    with scenarios, test_tabs {
  play(() => {
    board = full_board()
    (comic, english) = (board.comic, board.edition("English"))
    tab = board.open(board.ann, english, "1")
    first = releases_in(board.ed, board.comic, english).filter(it => it.number == 1)
    board.ed.send(Server.catalog.remove_releases(comic, english, Seen.of(first)))
    expect becomes_true(2s, () => tab.is_visible("That issue or volume isn't in the catalog."))
    expect board.open(board.ann, 99, "no-spoilers").is_visible("That edition isn't in the catalog.")
    expect board.open(board.ann, english, "junk").is_visible("Back to the comics")
  })
}

// ## Finding a section

test "By volume has a row for each section with posts, in the edition that I read last"
    with scenarios, test_tabs {
  play(() => {
    board = full_board()
    bo = board.reader_of(board.edition("English"))
    bo.send(
      Server.conversations.mark_read(board.comic, board.id_of("Harbor"), board.posts.values())
    )
    tab = bo.open_tab("/comics/{board.comic}")
    tab.click("By volume")
    expect tab.texts(css("[role=tab][aria-selected=true]")) == ["English"]
    expect rows_in(tab)
      == ["No spoilers||1|1|1", "Volume 1|ch. 1–3|1|2|0", "Volume 2|ch. 4–6|2|2|2"]

    tab.click("Books")
    expect rows_in(tab)
      == ["No spoilers||1|1|1", "Volume 1|ch. 1–4|2|3|1", "Volume 2|ch. 5–8 + side story 1|1|1|1"]
    tab.click("Volume 2")
    expect tab.texts(css("h3")) == ["Flood"]
    tab.click("All sections")
    expect tab.texts(css("[role=tab][aria-selected=true]")) == ["Books"]

    anns = board.ann.open_tab("/comics/{board.comic}/sections?edition={board.edition("English")}")
    expect rows_in(anns).last() == "Not in this edition||2|3|0"
  })
}

fn rows_in(tab: BrowserTab) -> List<Text> {
  tab.texts(css("tbody td, tbody th")).chunks(5).map(cells => cells.join("|"))
}

test "on a phone, a row of By volume takes two lines, and says which number is which"
    with scenarios, test_tabs {
  play(() => {
    board = full_board()
    (comic, books, english) = (board.comic, board.books, board.edition("English"))
    tab = board.reader_of(books).open_tab("/comics/{comic}/sections")
    tab.resize(390, 800)
    expect rows_in(tab) == [
      "No spoilers||1 conversation|1 post|1 unread",
      "Volume 1|ch. 1–4|2 conversations|3 posts|3 unread",
      "Volume 2|ch. 5–8 + side story 1|3 conversations|4 posts|4 unread",
    ]

    for cells in tab.bounding_boxes(css("tbody .row-link, tbody .count")).chunks(4) {
      expect cells[1..].all(it => (it.y - cells[1].y).abs() < 5.0 and it.y > cells[0].y + 12.0)
    }

    expect tab.bounding_boxes(css("tbody tr")).map(it => it.height < 70.0) == [true; 3]

    // A row takes more lines where it has to, and nothing is cut off.
    board.ed.send(
      Server.catalog.add_releases(
        comic,
        english,
        3,
        "7, 9, 11, 13, 15, 17, 19, 21, 23, 25, S1-S3",
        none,
      )
    )
    tab.visit("/comics/{comic}/sections?edition={english}")
    tab.resize(320, 1000)
    expect tab.bounding_boxes(css("tbody tr")).map(it => it.height < 70.0)
      == [true, true, true, false]
    expect not tab.overflows_horizontally(css(".sections"))
  })
}

test "on a phone, each of a small board's two volumes takes two lines" with scenarios, test_tabs {
  play(() => {
    var board = Board.with_harbor()
    board.reply("Harbor", "it burns", "")
    board.begin("Flood", "6")
    tab = board.cy.open_tab("/comics/{board.comic}/sections")
    tab.resize(390, 800)
    expect tab.texts(css(".row-link")) == ["Volume 1", "Volume 2"]
    expect tab.texts(css("tbody tr:first-child > *"))
      == ["Volume 1", "ch. 1–4", "1 conversation", "3 posts", "3 unread"]
    expect tab.bounding_boxes(css("tbody tr")).map(it => it.height < 70.0) == [true, true]
  })
}

test "a long edition's sections are in pages, in order of number, and can be found by name"
    with scenarios, test_tabs {
  play(() => {
    var board = board_with_no_posts()
    Board { comic, books, .. } = board
    board.ed.send(Server.catalog.add_releases(comic, books, 3, "9-60", 1))
    catch_up(board.ann, board.comic, books, 54)
    for chapter in reverse 9..=60 { board.begin("Talk", "{chapter}") }
    tab = board.ann.open_tab("/comics/{comic}/sections")
    expect tab.texts(css(".row-link")) == List.filled_by(50, at => "Volume {at + 3}")
    tab.click("Page 2")
    tab.click("Volume 54")
    tab.back()
    expect tab.texts(css(".row-link")) == ["Volume 53", "Volume 54"]
    tab.type("Find an issue or volume", "volume 7")
    expect becomes_true(2s, () => tab.texts(css(".row-link")).first() == "Volume 7")
  })
}

test "By volume says when there's no talk, or no edition" with scenarios, test_tabs {
  play(() => {
    board = board_with_no_posts()
    tab = board.ann.open_tab("/comics/{board.comic}/sections")
    expect tab.is_visible("There's no talk for you yet.")
    tab.visit("/comics/{board.ed.send(Server.comics.add(Comic { title: "Bare" }))}/sections")
    expect tab.is_visible("The editors haven't listed any editions yet.")
  })
}

test "my shelf links each release whose section has posts, and following one ticks nothing"
    with scenarios, test_tabs {
  play(() => {
    board = full_board()
    (comic, books, english) = (board.comic, board.books, board.edition("English"))
    bo = board.reader_of(english)
    progress = bo.send(Server.reading.progress(comic))
    tab = bo.open_tab("/comics/{comic}/shelf")
    expect tab.texts(css(".talk .badge")) == ["2 unread", "2 unread"]
    tab.click("Volume 2 talk, 2 unread")
    expect tab.texts(css("h3")) == ["Flood", "Welcome"]

    tab.visit("/comics/{comic}/shelf?edition={books}")
    expect tab.texts(css(".talk .badge")) == ["3 unread", "1 unread"]
    expect not tab.is_checked("Volume 2")
    tab.click("Volume 2 talk, 1 unread")
    expect tab.texts(css("h3")) == ["Flood"]
    expect bo.send(Server.reading.progress(comic)) == progress

    expect board.ann.open_tab("/comics/{comic}/shelf").is_visible("Volume 1 talk, 0 unread")
    cys = board.cy.open_tab("/comics/{comic}/shelf")
    expect cys.count(css(".talk a")) == 0
    cys.click("Volume 1")
    expect cys.texts(css(".talk .badge")) == ["3 unread"]
  })
}

// ## A conversation that's opened from a section

test "it's shown and read whole, with the section's posts highlighted" with scenarios, test_tabs {
  play(() => {
    board = full_board()
    books = board.books
    bo = board.reader_of(books)
    tab = board.open(bo, books, "2")
    tab.click("Unread 3")
    tab.click("Harbor")
    expect tab.texts(css(".bubble")) == ["Harbor", "lovely art", "it burns", "I cried"]
    expect tab.texts(css(".highlighted .bubble")) == ["it burns", "I cried"]

    tab.click("Back to Volume 2")
    expect tab.texts(css("[role=tab][aria-selected=true]")) == ["Unread 2"]
    expect tab.texts(css("h3")) == ["Flood", "Cat"]
    expect board.counts(bo, books)[1] == (:release(1), 2, 3, 1)

    tab.click("Previous: Volume 1")
    tab.click("Unread 1")
    expect tab.texts(css(".latest p")) == ["Ann the map"]
    tab.click("Welcome")
    expect tab.texts(css(".highlighted .bubble")) == ["the map"]

    tab.click("Talk")
    tab.click("Harbor")
    expect tab.count(css(".highlighted")) == 0 and tab.is_visible("All conversations")
  })
}

test "a deleted post isn't highlighted, but its replies and a folded one are"
    with scenarios, test_tabs {
  play(() => {
    board = full_board()
    (comic, english) = (board.comic, board.edition("English"))
    board.ann.send(Server.posts.delete(board.id_of("it burns")))
    board.ed.send(Server.reports.set(comic, board.id_of("I cried"), :abuse))
    tab = board.open(board.ed, english, "not-in-edition")
    tab.click("Harbor")
    expect tab.count(css(".highlighted")) == 1 and tab.count(css(".highlighted .fold")) == 1
  })
}

test "its way back keeps the tab, the search and the page, even after a reload"
    with scenarios, test_tabs {
  play(() => {
    var board = board_with_no_posts()
    for number in 1..=22 { board.begin("Q&A #{number} = 50%?", "5") }
    tab = board.open(board.ann, board.books, "2")
    tab.click("Yours 22")
    tab.type("Search", "q&a # 50%?")
    wait(2s)
    tab.click("Page 2")
    tab.click("Q&A #22 = 50%?")
    tab.reload()
    tab.click("Back to Volume 2")
    expect tab.texts(css("[role=tab][aria-selected=true]")) == ["Yours 22"]
    expect tab.value("Search") == "q&a # 50%?"
    expect tab.texts(css("h3")) == ["Q&A #21 = 50%?", "Q&A #22 = 50%?"]
  })
}

test "the page starts at the first of the section's posts, and a new one doesn't move it"
    with scenarios, test_tabs {
  play(() => {
    var board = full_board()
    for number in 1..=12 { board.reply("lovely art", "Above {number}", "") }
    for number in 1..=12 { board.reply("I cried", "Below {number}", "") }
    tab = board.open(board.reader_of(board.books), board.books, "2")
    tab.resize(390, 700)
    tab.click("Harbor")
    wait(1s)
    first = css(".bubble", text: "it burns")
    start = tab.bounding_box(first).y
    expect 0.0 < start < 350.0

    board.reply("Harbor", "Later", "8")
    expect becomes_true(2s, () => tab.is_visible("Later"))
    expect tab.bounding_box(first).y == start
  })
}

// ## Marking a section as read

test "marking a section asks first, and marks only its visible posts, for me and for good"
    with scenarios, test_tabs {
  play(() => {
    board = full_board()
    (comic, books, english) = (board.comic, board.books, board.edition("English"))
    bo = board.reader_of(english)
    tab = board.open(bo, books, "2")
    tab.click("Mark section as read")
    expect tab.is_visible("Mark 1 post as read?")
    tab.click("Cancel")
    expect board.counts(bo, books)[2] == (:release(2), 1, 1, 1)

    tab.click("Mark section as read")
    tab.click("Mark as read")
    expect tab.count(css(".unread")) == 0 and tab.is_disabled("Mark section as read")
    unread = talk_list(bo, comic, show: :unread)
    expect unread.map(it => it.title) == ["Welcome", "Harbor"]
    expect board.counts(bo, english)[2] == (:release(2), 2, 2, 1)
    expect board.counts(bo, books)[1] == (:release(1), 2, 3, 3)

    finish(bo, board.comic, books, 2)
    expect board.counts(bo, books)[2] == (:release(2), 3, 4, 3)
    kill()
    start([])
    expect board.counts(bo, books)[2] == (:release(2), 3, 4, 3)
    expect board.counts(board.ed, books)[2] == (:release(2), 3, 4, 4)
  })
}

test "a section has 20 conversations to a page, and is marked whole from any page or search"
    with scenarios, test_tabs {
  play(() => {
    var board = full_board()
    bo = board.reader_of(board.books)
    omnibus = board.add_edition("Omnibus", [(2, "1-6"), (1, "5-8")])
    for number in 1..=44 { board.begin("Talk {number}", "5") }
    titles = List.filled_by(45, at => if at == 0 { "Flood" } else { "Talk {at}" })
    tab = board.open(bo, omnibus, "1")
    expect tab.texts(css("h3")) == titles[..20]
    tab.click("Page 3")
    expect tab.texts(css("h3")) == titles[40..]
    tab.click("Page 2")
    expect tab.texts(css("h3")) == titles[20..40]

    tab.click("Mark section as read")
    expect tab.is_visible("Mark 45 posts as read?")
    tab.click("Mark as read")
    expect board.counts(bo, omnibus).map(it => it.3) == [1, 0, 5, 1]

    tab.click("Next: Volume 2")
    tab.type("Search", "map")
    expect becomes_true(2s, () => tab.texts(css("h3")) == ["Welcome"])
    tab.click("Mark section as read")
    expect tab.is_visible("Mark 5 posts as read?")
    tab.click("Mark as read")
    expect board.counts(bo, omnibus).map(it => it.3) == [1, 0, 0, 1]
  })
}

test "a section that isn't in the catalog can't be marked" with scenarios {
  play(() => {
    board = full_board()
    Board { comic, books, .. } = board
    expect board.ed.send(Server.sections.mark_read(comic, books, :release(3))) fails e
      and e.message == "That issue or volume isn't in the catalog."
    expect board.ed.send(Server.sections.mark_read(comic, 99, :not_in_edition)) fails e
      and e.message == "That edition isn't in the catalog."
    expect board.counts(board.ed, books).all(it => it.2 == it.3)
  })
}

test "marks that are made at once on the same conversations are all kept, each for its reader"
    with scenarios {
  play(() => {
    board = full_board()
    Board { comic, books, .. } = board
    bo = board.reader_of(books)
    simulate(only: [], () => {
      _ = tasks.all(
        () => bo.send(Server.sections.mark_read(comic, books, :release(1))),
        () => bo.send(Server.sections.mark_read(comic, books, :release(2))),
        () => board.ed.send(Server.sections.mark_read(comic, books, :release(1))),
      )

      expect board.counts(bo, books).map(it => it.3) == [1, 0, 0]
      expect board.counts(board.ed, books).map(it => it.3) == [1, 0, 4]
    })
  })
}
