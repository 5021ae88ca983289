// How people write chapters, as in "1-8, 10, S1", and how they're shown.
import unicode
import ./chapters { Chapter, Chapters, Number, Span, Strand }

pub const hint = "Write chapters like 1-8, 10, S1, where S marks a side story."

// Returns none if any part of the text isn't a chapter or a range of them.
pub fn parse(text: Str) -> Chapters? { chapters.joined(try parse_in_order(text)) }

// The same, but keeps the parts as they were typed, with any repeats.
pub fn parse_in_order(text: Str) -> List<Span>? {
  var spans = List<Span>()
  for part in text.replace("–", "-").split(',') {
    if not part.is_blank() { spans.push(try parse_span(part)) }
  }

  spans
}

// The word by which an author says that a post is safe for everyone.
pub const nothing = "nothing"

pub fn is_nothing(chip: Str) -> Bool { chip.equals_no_case_ascii(nothing) }

// Reads the chips of a chapter picker, each of which is some chapters or else `nothing`.
pub fn parse_picked(picked: [Text]) -> Chapters? {
  parse(picked.filter(it => not is_nothing(it)).join(","))
}

fn parse_span(text: Str) -> Span? {
  (start, rest) = text.cut('-')
  first = try parse_chapter(start)
  end = rest else return first.span()
  last = try parse_chapter(end)

  // "S1-3" is three side stories, but "1-S3" could mean anything.
  if (first.strand is :main and last.strand is :side) or last.number < first.number { return none }
  Span { strand: first.strand, first: first.number, last: last.number }
}

fn parse_chapter(text: Str) -> Chapter? {
  word = unicode.trim(text).upper_ascii()
  (strand, digits) = match word.strip_prefix("S") {
    some(rest) => (Strand.side, rest)
    none => (Strand.main, word[..])
  }

  Chapter { strand, number: try Number.of(try digits.parse_digits(10)) }
}

// Writes what `parse` reads.
pub fn write(set: Chapters) -> Text {
  set.spans.map(span => range(span, if span.strand is :side { "S" } else { "" })).join(", ")
}

// Returns words such as "ch. 1–8 + side story 1".
pub fn describe(set: Chapters) -> Text {
  main = set.spans.filter(span => span.strand is :main)
  side = Chapters { spans: set.spans.filter(span => span.strand is :side) }
  var parts = List<Text>()
  if not main.is_empty() { parts.push("ch. {ranges(main)}") }
  if not side.is_empty() {
    noun = if side.count() == 1 { "side story" } else { "side stories" }
    parts.push("{noun} {ranges(side.spans)}")
  }

  if parts.is_empty() { "no chapters" } else { parts.join(" + ") }
}

fn ranges(spans: [Span]) -> Text { spans.map(span => range(span, "")).join(", ") }

fn range(span: Span, mark: Str) -> Text {
  if span.first == span.last { return "{mark}{span.first}" }
  "{mark}{span.first}–{mark}{span.last}"
}
