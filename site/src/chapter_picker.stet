// The field in which an author says what a post gives away.
import editing { Draft }
import unicode
import widgets/combobox { MultiSelect, Option }
import ../../share/chapters { Chapters }
import ../../share/notation
import ../../src/catalog { Catalog }
import ./audience { Audience }
import ./chapter_offers { prompt }

// It offers the releases whose chapters are all `allowed`. `inherited` is what the post already
// depends on, which is none for a new conversation.
pub view ChapterPicker(
  label: Str,
  edit picked: Draft<List<Text>>,
  of: Catalog,
  allowed: Chapters,
  inherited: Chapters? = none,
) {
  var search = ""

  // `picked` is always what the field would declare if it were left now, so that a draft has all of
  // it. That differs from the chips while there's text to enter, so then those are held here.
  var held_chips: List<Text>? = none

  // A chip that's put back in the field to be corrected is replaced by the text. That's the only
  // search that no input event follows, so each is taken for one until its event comes.
  var correcting = ""
  var was_correcting = ""

  live values = @held_chips else (@picked.value() else [])
  live offers = chapter_offers.offers_for(of.editions, allowed, inherited)
  live matches = chapter_offers.rows_for(@offers, @search, @values)

  fn keep(chips: List<Text>) {
    kept = chips.filter(it => it != @correcting)
    @picked.set(without_contradiction(with_entry(kept, @search, @matches)))
    @held_chips = if @search.is_empty() and @correcting.is_empty() { none } else { chips }
  }

  <div
    class="picker"
    on.input={
      // A separator ends the correction, and no change is reported if that left the chip as it was.
      @correcting = if event.text.bytes.any(it => ",;\t\n".has(it)) { "" } else { @was_correcting }
      keep(@values)
    }
  >
    <span class="name" aria-hidden="true">{label}</span>
    <MultiSelect
      aria-label={label}
      form-part={edit @picked}
      placeholder={if @values.is_empty() { "Pick a volume, or type 5-8, S1" }}
      allows_custom={true}
      chosen={@values.map(value => Option { value, label: value })}
      options={@matches}
      on.search={
        (@search, @correcting, @was_correcting) = (copy value, value, @correcting)
        keep(@values)
      }
      on.change={
        (@correcting, @was_correcting) = ("", "")
        keep(without_contradiction(value.filter(it => it != prompt).map(option => option.value)))
      }
      on.keydown={if event.key == "Enter" { event.prevent_default() }}
    >
      view row(option) {
        <span class.muted={option == prompt}>{option.label}</span>
      }
      view chip(option) { {chip_text(option.value)} }
    </MultiSelect>
    if not @values.is_empty() and notation.parse_picked(@values) is some(declared) {
      <Audience editions={of.editions} needs={declared.plus(inherited else Chapters {})}/>
    }
  </div>
}

// Enters the text as MultiSelect does when its field is left, where an option's label stands for
// it.
fn with_entry(chips: List<Text>, typed: Str, options: [Option]) -> List<Text> {
  text = unicode.trim(typed)
  entry: Text = options.first_where(it => unicode.equals_no_case(it.label, text))?.value else text
  if entry.is_empty() or chips.has(entry) { chips } else { chips + [entry] }
}

// "Nothing" is only kept while it's the one chip.
fn without_contradiction(picked: [Text]) -> List<Text> {
  picked.filter(it => picked.size == 1 or it != notation.nothing)
}

fn chip_text(picked: Text) -> Text {
  set = notation.parse_picked([copy picked]) else return "{picked} (not a chapter)"
  if set.is_empty() { "No spoilers" } else { notation.describe(set) }
}
