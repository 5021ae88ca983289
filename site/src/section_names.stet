// What a section is called on a screen.
import ../../share/notation
import ../../share/placing { Section }
import ../../src/catalog { Edition }

pub fn name(edition: Edition, section: Section) -> Text {
  match section {
    :no_spoilers => "No spoilers"
    :release(number) => "{edition.details.format.unit} {number}"
    :not_in_edition => "Not in this edition"
  }
}

// Only a release has chapters.
pub fn contents(edition: Edition, section: Section) -> Text? {
  :release(number) = section else return none
  notation.describe(try edition.releases.first_where(it => it.number == number)?.chapters)
}
