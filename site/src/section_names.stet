// What a section is called, on a screen and in an address.
import ../../share/notation
import ../../share/placing { Section }
import ../../src/catalog { Edition }
import ../../src/talk { Filter, Search }

pub fn name(edition: Edition, section: Section) -> Text {
  match section {
    :no_spoilers => "No spoilers"
    :release(number) => "{edition.details.format.unit} {number}"
    :not_in_edition => "Not in this edition"
  }
}

// Only a release has chapters.
pub fn contents(edition: Edition, section: Section) -> Text? {
  :release(number) = section else return none
  notation.describe(try edition.releases.first_where(it => it.number == number)?.chapters)
}

pub fn address(comic: Int, edition: Int, section: Section) -> Href {
  "/comics/{comic}/sections/{edition}/{slug(section)}"
}

// The list from which a conversation is opened. The conversation's address keeps this, for its way
// back.
pub data Origin { edition: Int, section: Section, show: Filter, search: Search, page: Int }

pub fn Origin.way_back(self, comic: Int) -> Href {
  "/comics/{comic}/sections/{@edition}/{slug(@section)}?show={@show.name}&search={@search}&page={@page}"
}

pub fn Origin.way_to(self, comic: Int, conversation: Str) -> Href {
  "/comics/{comic}/talk/{conversation}?edition={@edition}&section={slug(@section)}&show={@show.name}&search={@search}&page={@page}"
}

// The part of an address that names a section.
pub type Slug = Text where parse(it) is not none

pub fn slug(section: Section) -> Text {
  match section {
    :no_spoilers => "no-spoilers"
    :release(number) => "{number}"
    :not_in_edition => "not-in-edition"
  }
}

pub fn named_by(slug: Slug) -> Section { parse(slug) else panic("a Slug names a section") }

fn parse(slug: Str) -> Section? {
  match slug {
    "no-spoilers" => :no_spoilers
    "not-in-edition" => :not_in_edition
    else => :release(try slug.to_int())
  }
}
