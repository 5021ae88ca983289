// The field in which an author says what a post gives away, and what that means for its readers.
import editing { Draft }
import text_search
import unicode
import widgets/combobox { MultiSelect, Option }
import ../../share/chapters { Chapters }
import ../../share/notation
import ../../src/catalog { Catalog, Edition }

const most_options = 8

// MultiSelect always highlights its first option, which Enter then picks. So until something has
// been typed, the first is this one, which adds nothing.
const prompt = Option { value: "", label: "Type chapters, or pick one of these" }

// It offers the releases whose chapters are all `allowed`. `inherited` is what the post already
// depends on, which is none for a new conversation.
pub view ChapterPicker(
  label: Str,
  edit picked: Draft<List<Text>>,
  of: Catalog,
  allowed: Chapters,
  inherited: Chapters? = none,
) {
  var search = ""

  // `picked` is always what the field would declare if it were left now, so that a draft has all of
  // it. That differs from the chips while there's text to enter, so then those are held here.
  var held_chips: List<Text>? = none

  // A chip that's put back in the field to be corrected is replaced by the text. That's the only
  // search that no input event follows, so each is taken for one until its event comes.
  var correcting = ""
  var was_correcting = ""

  live values = @held_chips else (@picked.value() else [])
  live offers = offers_for(of.editions, allowed, inherited)
  live matches = matching(@offers, @search, @values)

  fn keep(chips: List<Text>) {
    kept = chips.filter(it => it != @correcting)
    @picked.set(without_contradiction(with_entry(kept, @search, @matches)))
    @held_chips = if @search.is_empty() and @correcting.is_empty() { none } else { chips }
  }

  <div
    class="picker"
    on.input={
      // A separator ends the correction, and no change is reported if that left the chip as it was.
      @correcting = if event.text.bytes.any(it => ",;\t\n".has(it)) { "" } else { @was_correcting }
      keep(@values)
    }
  >
    <span class="name" aria-hidden="true">{label}</span>
    <MultiSelect
      aria-label={label}
      form-part={edit @picked}
      placeholder={if @values.is_empty() { "Pick a volume, or type 5-8, S1" }}
      allows_custom={true}
      chosen={@values.map(value => Option { value, label: value })}
      options={@matches}
      on.search={
        (@search, @correcting, @was_correcting) = (copy value, value, @correcting)
        keep(@values)
      }
      on.change={
        (@correcting, @was_correcting) = ("", "")
        keep(without_contradiction(value.filter(it => it != prompt).map(option => option.value)))
      }
      on.keydown={if event.key == "Enter" { event.prevent_default() }}
    >
      view row(option) {
        <span class.muted={option == prompt}>{option.label}</span>
      }
      view chip(option) { {chip_text(option.value)} }
    </MultiSelect>
    if not @values.is_empty() and notation.parse_picked(@values) is some(declared) {
      <Audience editions={of.editions} needs={declared.plus(inherited else Chapters {})}/>
    }
  </div>
}

// Enters the text as MultiSelect does when its field is left, where an option's label stands for
// it.
fn with_entry(chips: List<Text>, typed: Str, options: [Option]) -> List<Text> {
  text = unicode.trim(typed)
  entry: Text = options.first_where(it => unicode.equals_no_case(it.label, text))?.value else text
  if entry.is_empty() or chips.has(entry) { chips } else { chips + [entry] }
}

// "Nothing" is only kept while it's the one chip.
fn without_contradiction(picked: [Text]) -> List<Text> {
  picked.filter(it => picked.size == 1 or it != notation.nothing)
}

fn chip_text(picked: Text) -> Text {
  set = notation.parse_picked([copy picked]) else return "{picked} (not a chapter)"
  if set.is_empty() { "No spoilers" } else { notation.describe(set) }
}

// An offer is found by its name. Its label also has its chapters, which would match other numbers.
data Offer { name: Text, option: Option }

// Enter picks the first option, so "5" has to mean chapter 5, and not some volume that has a 5 in
// it.
fn matching(offers: [Offer], typed: Str, picked: [Text]) -> List<Option> {
  if chapters_typed(typed) is some(set) and not set.is_empty() {
    if picked.has(notation.write(set)) { return [] }
    return [Option { value: notation.write(set), label: notation.describe(set) }]
  }

  // This begins a side story, though "All of it so far" has an S in it too.
  if unicode.trim(typed).equals_no_case_ascii("s") { return [] }

  var found = List<Option>()
  for offered in offers {
    if found.size == most_options { break }
    option = offered.option
    is_repeat = picked.has(option.value) or found.any(it => it.value == option.value)
    if not is_repeat and is_named(offered, typed) { found.push(option) }
  }

  if unicode.trim(typed).is_empty() and not found.is_empty() { found.insert(0, prompt) }
  found
}

// This also reads "ch. 5" and "side story 1", since the page shows chapters that way.
fn chapters_typed(typed: Str) -> Chapters? {
  short = typed.lower_ascii().replace("side stories ", "S").replace("side story ", "S")
  notation.parse(short.replace("ch.", ""))
}

// A number has to match to its end, so that "issue 1" doesn't find Issue 12.
fn is_named(offered: Offer, typed: Str) -> Bool {
  end = if typed.bytes.last()?.is_digit() == true { " " } else { "" }
  text_search.contains("{offered.name.replace(",", "")} ", "{typed}{end}")
}

// The later a release is, the likelier it is to be what they're writing about, so it comes sooner.
fn offers_for(editions: [Edition], allowed: Chapters, inherited: Chapters?) -> List<Offer> {
  var releases = List<(Chapters, Text)>()
  for edition in editions {
    for release in edition.releases {
      if not allowed.covers(release.chapters) or inherited?.covers(release.chapters) == true {
        continue
      }

      releases.push((release.chapters, "{release.name}, {edition.details.name}"))
    }
  }

  releases.sort_by(((set, _)) => -(set.spans.first()?.last else 0))
  var offers = releases.map(((set, name)) => offer(set, name))
  if inherited is none {
    option = Option { value: notation.nothing, label: "Nothing (it's safe for everyone)" }
    offers.insert(0, Offer { name: "Nothing", option })
  }

  if not allowed.is_empty() { offers.insert(0, offer(allowed, "All of it so far")) }
  offers
}

fn offer(set: Chapters, name: Str) -> Offer {
  option = Option { value: notation.write(set), label: "{name} ({notation.describe(set)})" }
  Offer { name, option }
}

view Audience(editions: List<Edition>, needs: Chapters) {
  if needs.is_empty() {
    <small class="muted">"Everyone will see it, even if they haven't started reading."</small>
    return
  }
  <small class="muted">"When each edition's readers will see it:"</small>
  <dl class="audience">
    for edition in editions {
      <div><dt>{edition.details.name}</dt><dd>{opens_when(edition, needs)}</dd></div>
    }
  </dl>
}

// Says how far someone who reads only this edition, in order, has to get.
fn opens_when(edition: Edition, needs: Chapters) -> Text {
  var so_far = Chapters {}
  for release in edition.releases {
    so_far = chapters.joined(so_far.spans + release.chapters.spans)
    if so_far.covers(needs) { return "After {release.name}" }
  }

  "Lacks {notation.describe(needs.minus(so_far))}"
}
