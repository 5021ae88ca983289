import codec

// In these texts, @ stands for the address of the post "ab12" in comic 7.
fn typed(text: Str) -> Text {
  text.replace("@", "https://board.example/comics/7/talk/ab12")
}

// Returns the text with each address replaced by its host, comic and id.
fn found_in(text: Str) -> Text {
  pieces = split(typed(text)).map(piece => {
    Address { host, target } = piece.address else return piece.text
    "«{host} {target.comic} {target.id}»"
  })

  pieces.join("").replace("«board.example 7 ab12»", "LINK")
}

test "brackets and punctuation aren't part of an address" {
  for text in [
    "@",
    "See @, and (@).",
    "[@] <@> \{@} [see](@)",
    "\"@\" '@' “@” 「@」 *@* _@_ `@`",
    "@. @! @? @: @; @... @?! @- @/ @#",
    "@'s",
    "@…and",
    "@—and",
    "@.Next",
    "@?Really",
    "@,@",
    "@\n@",
    "見て@。",
  ] {
    expect found_in(text) == text.replace("@", "LINK")
  }
}

test "only the board's own query is part of an address, and not what follows that" {
  from_section = "@?edition=2&section=no-spoilers&show=own&search=a%20b...~_-&page=12"
  expect found_in("({from_section}).") == "(LINK)."
  expect found_in("{from_section}.Next") == "LINK.Next"
  expect found_in("{from_section}, {from_section}?") == "LINK, LINK?"
  expect found_in("@?search= @#top. @?page=2#top") == "LINK?search= LINK#top. LINK?page=2#top"
}

test "an address has any host, and either scheme in any case" {
  expect found_in("HTTP://Nas.lan:8080/comics/12/talk/0f") == "«Nas.lan:8080 12 0f»"
  expect found_in("http://[::1]:8080/comics/1/talk/0f") == "«[::1]:8080 1 0f»"
  expect found_in("@3 @-b @/more") == "«board.example 7 ab123» LINK-b LINK/more"
}

test "an address is on the board if it has the reader's host and port, or one of the board's names" {
  address = Address { host: "Nas.lan:8080", target: Target { comic: 1, id: "0f" } }
  expect address.is_on_board("nas.lan:8080", []) and not address.is_on_board("nas.lan", [])
  for name in ["nas.lan", "NAS.lan:8080"] {
    expect address.is_on_board(none, ["board.example", name])
  }

  for other in ["nas.lan:80", "my.nas.lan:8080", "nas", "lan", "*"] {
    expect not address.is_on_board(other, [other])
  }
}

test "other addresses are left alone, even with a post's inside them" {
  for text in [
    "", "://", "https://", "https://board.example/comics/7/shelf",
    "https://board.example/comics/7/talk/", "https://board.example/comics/x/talk/ab12",
    "https://board.example/comics/99999999999999999999/talk/ab12", "/comics/7/talk/ab12",
    "ftp://board.example/comics/7/talk/ab12", "https://other.example/?next=@",
    "https://other.example/2020/@", "https://other.example/board.example/comics/7/talk/ab12",
  ] {
    expect found_in(text) == typed(text)
  }

  expect found_in("https://other.example/a,@ https://other.example (@)")
    == "https://other.example/a,LINK https://other.example (LINK)"
}

test "a copied address is read back as the same post, whatever is written around it" (
  comic: Size,
  bytes: [u8; 12],
  before: Text,
  behind: Text,
) {
  target = Target { comic, id: codec.hex(bytes) }
  piece = Piece {
    text: "https://board.example{target.path()}",
    address: Address { host: "board.example", target },
  }

  expect split("{before} {piece.text} {behind}").has(piece)
}

const section_query = "?edition=2&section=1&show=everything&search=&page=1"

// What a writer might put straight after an address.
const sequels: List<Text> = [
  "-", "--", "_", "/", "%", ".", "~", ":", "?", "#", "&", "=", "+", "not", "2", "é", " ", "?page=2",
  "&page=3", "#top", "?edition=2", "&section=1", "?search=it+burns",
]

test "a link replaces just its address, and all that follows is left as text" (
  has_query: Bool,
  picks: List<u8>,
) {
  address = typed(if has_query { "@{section_query}" } else { "@" })
  behind = picks.map(it => sequels[it % sequels.size]).join("")

  // These would make another id, or another page number.
  if behind.starts_with("2") or (behind.starts_with("not") and not has_query) { return }
  expect found_in("See {address}{behind}") == "See LINK{behind}"
}

// Random text seldom has an address, so these texts are made from parts of one.
const scraps: List<Text> = [
  "@", "https://", "://", "http", "/comics/", "7", "/talk/", "a", "?", "=", "#", "/", ".", " ", "é",
]

type Scrap = Int where 0 <= it < 15

test "the pieces make up the text, and each address among them is one by itself" (
  picks: List<Scrap>,
) {
  text = typed(picks.map(it => scraps[it]).join(""))
  pieces = split(text)
  expect pieces.map(it => it.text).join("") == text
  for piece in pieces {
    if piece.address is not none { expect split(piece.text) == [piece] }
  }
}

fn pieces_of(text: Str) -> List<Text> { split(text).map(it => it.text) }

// `query_end` reads what `way_to` writes, so this fails if only one of them is changed.
test "a link takes in a conversation's query as the page writes it, and no other" (
  edition: Size,
  section: Section,
  show: Filter,
  search: Search,
  page: Size,
  at: u8,
) {
  if section is :release(number) and number < 0 { return }  // No release has such a number.
  post = typed("@")
  origin = Origin { edition, section, show, search, page }
  address = "https://board.example{origin.way_to(Target { comic: 7, id: "ab12" })}"
  expect pieces_of("{address}--not") == [address, "--not"]

  query = address[post.size..]
  cut_short = query[..1 + at % (query.size - "{page}".size)]
  reworded = ["edition", "section", "show", "page"].map(it => query.replace("{it}=", "{it}=not-"))
  for other in reworded + [cut_short, query.replace("search=", "search=,")] {
    expect pieces_of("{post}{other}") == [post, other]
  }
}

test "people keep these addresses, so their form stays the same" {
  post = Target { comic: 7, id: "ab12" }
  origin = Origin { edition: 2, section: :not_in_edition, show: :own, search: "q&a ?", page: 3 }
  expect "{post.path()}" == "/comics/7/talk/ab12"
  expect "{section_path(7, 2, :no_spoilers)}" == "/comics/7/sections/2/no-spoilers"
  expect "{origin.way_back(7)}"
    == "/comics/7/sections/2/not-in-edition?show=own&search=q%26a%20%3F&page=3"
  expect "{origin.way_to(post)}"
    == "/comics/7/talk/ab12?edition=2&section=not-in-edition&show=own&search=q%26a%20%3F&page=3"
}

test "a slug names the section that it was made from" (section: Section) {
  expect parse_slug(slug_of(section)) == section
}
