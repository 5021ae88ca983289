// Returns the chapters that a test has written out.
pub fn ch(text: Str) -> Chapters { parse(text) else panic("a test's chapters are valid") }

test "chapters are read however they're spaced, ordered or repeated" {
  expect write(ch(" s2 ,10, 5 - 8,1-4,S1, 3,")) == "1–8, 10, S1–S2"
  expect write(ch("S1-3")) == "S1–S3"
  expect write(ch("0, 9999")) == "0, 9999"
  expect ch(" ").is_empty()
}

test "what isn't a chapter is refused, and not guessed at" {
  text = each("8-1", "1-S3", "12.5", "10000", "-3", "3-", "1 2", "1-2-3", "S", "x", "1, two", "+4")
  expect parse(text) is none
}

test "chapters are described in words" {
  expect describe(ch("1-8, 10, S1")) == "ch. 1–8, 10 + side story 1"
  expect describe(ch("S1-2")) == "side stories 1–2"
  expect describe(ch("")) == "no chapters"
}

test "what's written reads back the same" (spans: List<Span>) {
  set = chapters.joined(spans)
  expect parse(write(set)) == set
}
