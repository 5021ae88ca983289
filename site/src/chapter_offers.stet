// What the list under the chapter field offers. MultiSelect always highlights the list's first row,
// which Enter then picks, so that row has to be what the typed text asks for.
import text_search
import unicode
import widgets/combobox { Option }
import ../../share/chapters { Chapters }
import ../../share/notation
import ../../src/catalog { Edition }

const most_options = 8

// This is the first row until something has been typed, and picking it adds nothing.
pub const prompt = Option { value: "", label: "Type chapters, or pick one of these" }

// An offer is found by its name. Its label also has its chapters, which would match other numbers.
pub data Offer { name: Text, option: Option }

// Returns all that the field can offer, in order. The later a release is, the likelier it is to be
// what they're writing about, so it comes sooner.
pub fn offers_for(editions: [Edition], allowed: Chapters, inherited: Chapters?) -> List<Offer> {
  var releases = List<(Chapters, Text)>()
  for edition in editions {
    for release in edition.releases {
      if not allowed.covers(release.chapters) or inherited?.covers(release.chapters) == true {
        continue
      }

      releases.push((release.chapters, "{release.name}, {edition.details.name}"))
    }
  }

  releases.sort_by(((set, _)) => -(set.spans.first()?.last else 0))
  var offers = releases.map(((set, name)) => offer(set, name))
  if inherited is none {
    option = Option { value: notation.nothing, label: "Nothing (it's safe for everyone)" }
    offers.insert(0, Offer { name: "Nothing", option })
  }

  if not allowed.is_empty() { offers.insert(0, offer(allowed, "All of it so far")) }
  offers
}

fn offer(set: Chapters, name: Str) -> Offer {
  option = Option { value: notation.write(set), label: "{name} ({notation.describe(set)})" }
  Offer { name, option }
}

// ## Narrowing the list to what's typed

type Typed =
  | blank
  | chapters(Chapters)  // "5" means chapter 5, and not some volume that has a 5 in it.
  | side_story_start    // A lone "S" begins a side story, though "All of it so far" has an S too.
  | name

fn kind_of(typed: Str) -> Typed {
  if chapters_typed(typed) is some(set) and not set.is_empty() { return :chapters(set) }
  word = unicode.trim(typed)
  if word.is_empty() { return :blank }
  if word.equals_no_case_ascii("s") { :side_story_start } else { :name }
}

// This also reads "ch. 5" and "side story 1", since the page shows chapters that way.
fn chapters_typed(typed: Str) -> Chapters? {
  short = typed.lower_ascii().replace("side stories ", "S").replace("side story ", "S")
  notation.parse(short.replace("ch.", ""))
}

// Returns the list's rows. None of them repeats one of the `chips`.
pub fn rows_for(offers: [Offer], typed: Str, chips: [Text]) -> List<Option> {
  match kind_of(typed) {
    :blank => {
      found = named_by(typed, offers, chips)
      if found.is_empty() { [] } else { [prompt] + found }
    }
    :chapters(set) => {
      value = notation.write(set)
      if chips.has(value) { [] } else { [Option { value, label: notation.describe(set) }] }
    }
    :side_story_start => []
    :name => named_by(typed, offers, chips)
  }
}

fn named_by(typed: Str, offers: [Offer], chips: [Text]) -> List<Option> {
  var found = List<Option>()
  for offered in offers {
    if found.size == most_options { break }
    option = offered.option
    is_repeat = chips.has(option.value) or found.any(it => it.value == option.value)
    if not is_repeat and is_named(offered, typed) { found.push(option) }
  }

  found
}

// A number has to match to its end, so that "issue 1" doesn't find Issue 12.
fn is_named(offered: Offer, typed: Str) -> Bool {
  end = if typed.bytes.last()?.is_digit() == true { " " } else { "" }
  text_search.contains("{offered.name.replace(",", "")} ", "{typed}{end}")
}
