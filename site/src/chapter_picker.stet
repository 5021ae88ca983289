// The field in which an author says what a post gives away. chapter_field.stet follows what they do
// in it, and chapter_offers.stet fills its list.
import editing { Draft }
import widgets/combobox { MultiSelect, Option }
import ../../share/chapters { Chapters }
import ../../share/notation
import ../../src/catalog { Catalog }
import ./audience { Audience }
import ./chapter_field { ChapterField, Event }
import ./chapter_offers { prompt }

// It offers the releases whose chapters are all `allowed`. `inherited` is what the post already
// depends on, which is none for a new conversation.
pub view ChapterPicker(
  label: Str,
  edit picked: Draft<List<Text>>,
  of: Catalog,
  allowed: Chapters,
  inherited: Chapters? = none,
) {
  var field = ChapterField.empty()
  live drafted = @picked.value() else []
  live chips = @field.chips_shown(@drafted)
  live offers = chapter_offers.offers_for(of.editions, allowed, inherited)
  live rows = chapter_offers.rows_for(@offers, @field.text, @chips)

  fn step(happened: Event) {
    @field = @field.after(happened, @drafted)
    @picked.set(@field.declared(@rows))
  }

  <div class="picker" on.input={step(:input(event.text))}>
    <span class="name" aria-hidden="true">{label}</span>
    <MultiSelect
      aria-label={label}
      form-part={edit @picked}
      placeholder={if @chips.is_empty() { "Pick a volume, or type 5-8, S1" }}
      allows_custom={true}
      chosen={@chips.map(value => Option { value, label: value })}
      options={@rows}
      on.search={step(:search(value))}
      on.change={step(:change(value.filter(it => it != prompt).map(option => option.value)))}
      on.keydown={if event.key == "Enter" { event.prevent_default() }}
    >
      view row(option) {
        <span class.muted={option == prompt}>{option.label}</span>
      }
      view chip(option) { {chip_text(option.value)} }
    </MultiSelect>
    if not @chips.is_empty() and notation.parse_picked(@chips) is some(declared) {
      <Audience editions={of.editions} needs={declared.plus(inherited else Chapters {})}/>
    }
  </div>
}

fn chip_text(picked: Text) -> Text {
  set = notation.parse_picked([copy picked]) else return "{picked} (not a chapter)"
  if set.is_empty() { "No spoilers" } else { notation.describe(set) }
}
