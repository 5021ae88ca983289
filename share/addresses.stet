// The addresses of posts and of sections, and finding posts' in what people write.
import ./filtering { Filter, Search }
import ./placing { Section }

// ## Writing an address

// The post that an address names. A reply's address doesn't name its conversation, so it can't tell
// anyone where a hidden reply is.
pub data Target { comic: Int, id: Text }

pub fn Target.path(self) -> Href { "/comics/{@comic}/talk/{@id}" }

pub fn section_path(comic: Int, edition: Int, section: Section) -> Href {
  "/comics/{comic}/sections/{edition}/{slug_of(section)}"
}

// The part of an address that names a section.
pub type Slug = Text where parse_slug(it) is not none

pub fn slug_of(section: Section) -> Text {
  match section {
    :no_spoilers => "no-spoilers"
    :release(number) => "{number}"
    :not_in_edition => "not-in-edition"
  }
}

const unnumbered: List<Section> = [:no_spoilers, :not_in_edition]

pub fn section_named(slug: Slug) -> Section {
  parse_slug(slug) else panic("a Slug names a section")
}

fn parse_slug(slug: Str) -> Section? {
  if slug.to_int() is some(number) { return :release(number) }
  unnumbered.first_where(it => slug_of(it) == slug)
}

// The list from which a conversation is opened. The conversation's address keeps this, for its way
// back.
pub data Origin { edition: Int, section: Section, show: Filter, search: Search, page: Int }

pub fn Origin.way_back(self, comic: Int) -> Href {
  "{section_path(comic, @edition, @section)}?show={@show.name}&search={@search}&page={@page}"
}

// `query_end` reads this query, so that a link can take it in.
pub fn Origin.way_to(self, conversation: Target) -> Href {
  "{conversation.path()}?edition={@edition}&section={slug_of(@section)}&show={@show.name}&search={@search}&page={@page}"
}

// ## Finding posts' addresses in a text

// `host` includes any port.
pub data Address { host: Text, target: Target }

// `own_host` is the one in the reader's address bar. A name that has no port stands for every port,
// as it does in the setting HOSTS.
pub fn Address.is_on_board(self, own_host: Text?, board_names: [Text]) -> Bool {
  if own_host is some(own) and @host.equals_no_case_ascii(own) { return true }
  board_names.any(
    name => @host.equals_no_case_ascii(name) or @host.starts_with_no_case_ascii("{name}:")
  )
}

// Part of a text, as it was typed. It's either one address, or what lies between them.
pub data Piece { text: Text, address: Address? = none }

const digits = ascii_set("0123456789")
const in_host = ascii_set_where(c => is_letter_or_digit(c) or ".-_:[]".has(c))
const in_id = ascii_set_where(is_letter_or_digit)
const in_search = ascii_set_where(c => is_letter_or_digit(c) or "-_%.~".has(c))
const in_any_address = ascii_set_where(c => is_letter_or_digit(c) or "-_%/.~:?#&=+@".has(c))

const unnumbered_slugs = unnumbered.map(slug_of)
const filter_names = Filter.all.map(it => Text(it.name))

fn is_letter_or_digit(c: u8) -> Bool { c is 'a'..='z' | 'A'..='Z' | '0'..='9' }

// Cuts the text before and after each address that has the form of a post's.
pub fn split(text: Str) -> List<Piece> {
  claim result.flat_map(it => it.text.bytes) == text.bytes

  var pieces = List<Piece>(), done = 0, at = 0
  while text.bytes[at..].find_bytes("://") is some(offset) {
    invariant 0 <= done <= at <= text.size
      and pieces.flat_map(it => it.text.bytes) == text.bytes[..done]

    host_start = at + offset + "://".size
    if scheme_size(text.bytes[at..host_start]) is some(size)
        and read_from_host(text, host_start) is some((address, end)) {
      start = host_start - size
      if done < start { pieces.push(Piece { text: text[done..start] }) }
      pieces.push(Piece { text: text[start..end], address })
      (done, at) = (end, end)
    } else {
      // Some other address may have a post's inside it, which is then just a part of that one.
      at = text.bytes.skip(host_start, in_any_address)
    }
  }

  if done < text.size { pieces.push(Piece { text: text[done..] }) }
  pieces
}

fn scheme_size(before_host: [u8]) -> Size? {
  if before_host.ends_with_no_case_ascii("https://") { return "https://".size }
  if before_host.ends_with_no_case_ascii("http://") { "http://".size } else { none }
}

// Returns the address whose host begins at `start`, and where it ends.
fn read_from_host(text: Str, start: Int) -> (Address, Int)? {
  host_end = text.bytes.skip(start, in_host)
  comic_start = try after(text, host_end, "/comics/")
  comic_end = text.bytes.skip(comic_start, digits)
  comic = try text[comic_start..comic_end].parse_digits(10)
  id_start = try after(text, comic_end, "/talk/")
  id_end = text.bytes.skip(id_start, in_id)
  id = text[id_start..id_end]
  if id.is_empty() { return none }

  address = Address { host: text[start..host_end], target: Target { comic, id } }
  (address, query_end(text, id_end) else id_end)
}

// Returns where the query at `start` ends, if it's one that `Origin.way_to` writes.
fn query_end(text: Str, start: Int) -> Int? {
  edition_end = try after_number(text, try after(text, start, "?edition="))
  section = try after(text, edition_end, "&section=")
  section_end = try (after_number(text, section) else after_any(text, section, unnumbered_slugs))
  tab_end = try after_any(text, try after(text, section_end, "&show="), filter_names)
  search_end = text.bytes.skip(try after(text, tab_end, "&search="), in_search)
  after_number(text, try after(text, search_end, "&page="))
}

fn after_number(text: Str, at: Int) -> Int? {
  end = text.bytes.skip(at, digits)
  if end > at { end } else { none }
}

fn after_any(text: Str, at: Int, words: [Text]) -> Int? {
  words.filter_map(word => after(text, at, word)).first()
}

fn after(text: Str, at: Int, expected: Str) -> Int? {
  if text.bytes[at..].starts_with(expected) { at + expected.size } else { none }
}
