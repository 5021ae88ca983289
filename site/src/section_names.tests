import ../../share/addresses

const post = "https://board.example/comics/7/talk/ab12"

fn pieces_of(text: Str) -> List<Text> { addresses.split(text).map(it => it.text) }

// share/addresses.stet reads what `way_to` writes, so this fails if only one of them is changed.
test "a link takes in a conversation's query as it's written here, and no other" (
  edition: Size,
  section: Section,
  show: Filter,
  search: Search,
  page: Size,
  at: u8,
) {
  if section is :release(number) and number < 0 { return }  // No release has such a number.
  origin = Origin { edition, section, show, search, page }
  address = "https://board.example{origin.way_to(7, "ab12")}"
  expect pieces_of("{address}--not") == [address, "--not"]

  query = address[post.size..]
  cut_short = query[..1 + at % (query.size - "{page}".size)]
  reworded = ["edition", "section", "show", "page"].map(it => query.replace("{it}=", "{it}=not-"))
  for other in reworded + [cut_short, query.replace("search=", "search=,")] {
    expect pieces_of("{post}{other}") == [post, other]
  }
}
