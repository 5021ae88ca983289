// The chapter field's states, and the steps between them. A draft has to hold what the field would
// declare if it were left now, so these follow the text that MultiSelect hasn't yet made a chip.
//
// MultiSelect reports new text with `search`, and only then shows where it came from:
//
// | The author                                            | Events, in order          |
// | types, deletes or pastes part of an entry             | search(text), input       |
// | types a comma or another separator                    | search(""), change, input |
// | presses Enter, picks a row, pastes a list, or leaves  | search(""), change        |
// | removes a chip                                        | change                    |
// | puts a chip back in the field, to correct it          | search(the chip's text)   |
// | gives up a correction, with Escape                    | search("")                |
//
// There's no `change` if the chips come out as they were. A chip that's being corrected still
// counts as one of them.
import unicode
import widgets/combobox { Option }
import ../../share/notation

pub type Event = search(text: Text) | input(inserted: Text) | change(chips: List<Text>)

// What the text is for. No event says that a chip has been put back, so text that's `reported` is
// taken for one. If an `input` follows, it was typed, and the stage goes back to what it was
// before.
type Stage =
  | adding                           // It will be one more chip.
  | correcting(chip: Text)           // It will replace that chip.
  | reported(was_correcting: Text?)  // It has just come, with `search`.

pub type ChapterField {
  chips: List<Text> = [],
  pub readonly text: Text = "",
  stage: Stage = :adding,
}

pub fn ChapterField.empty() -> ChapterField { ChapterField {} }

// Takes one step. `drafted` is what the draft holds before it.
pub fn ChapterField.after(self, event: Event, drafted: [Text]) -> ChapterField {
  chips = @chips_shown(drafted)
  match event {
    :search(text) => ChapterField { chips, text, stage: :reported(@chip_to_replace()) }
    :input(inserted) => ChapterField { chips, text: @text, stage: @stage_after_typing(inserted) }
    :change(chosen) => ChapterField {
      chips: without_contradiction(chosen),
      text: @text,
      stage: :adding,
    }
  }
}

fn ChapterField.stage_after_typing(self, inserted: Str) -> Stage {
  // A separator ends a correction, even one that left its chip as it was and so caused no `change`.
  if inserted.bytes.any(it => ",;\t\n".has(it)) { return :adding }
  match @stage {
    :reported(some(chip)) | :correcting(chip) => :correcting(chip)
    :reported(none) | :adding => :adding
  }
}

fn ChapterField.chip_to_replace(self) -> Text? {
  match @stage {
    :adding => none
    :correcting(chip) => chip
    :reported(_) => if @text.is_empty() { none } else { @text }
  }
}

// While nothing is being typed or corrected, the chips are the draft's, so they follow one that's
// restored or cleared. Otherwise the draft has the text in it too, and isn't drawn.
pub fn ChapterField.chips_shown(self, drafted: [Text]) -> List<Text> {
  if @text.is_empty() and @chip_to_replace() is none { drafted } else { @chips }
}

// Returns what the draft should hold after a step. `rows` are those in the field's list.
pub fn ChapterField.declared(self, rows: [Option]) -> List<Text> {
  kept = @chips.filter(it => it != @chip_to_replace())
  without_contradiction(with_entry(kept, @text, rows))
}

// Enters the text as MultiSelect does when its field is left, where a row's label stands for
// it.
fn with_entry(chips: List<Text>, typed: Str, rows: [Option]) -> List<Text> {
  text = unicode.trim(typed)
  entry: Text = rows.first_where(it => unicode.equals_no_case(it.label, text))?.value else text
  if entry.is_empty() or chips.has(entry) { chips } else { chips + [entry] }
}

// "Nothing" is only kept while it's the one chip.
fn without_contradiction(picked: [Text]) -> List<Text> {
  picked.filter(it => picked.size == 1 or it != notation.nothing)
}
