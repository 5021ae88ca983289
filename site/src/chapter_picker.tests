import ../../share/chapters { Span }
import ../../share/notation { ch }

// The comic has an issue for each of `numbers`, with the chapter of that number.
fn picked_by_enter(numbers: [u8], typed: Str, picked: [Text]) -> Text? {
  releases =
    numbers.map(it => catalog.Release { number: it, name: "Issue {it}", chapters: ch("{it}") })
  edition = Edition { id: 1, details: catalog.EditionDetails { name: "Weekly" }, releases }
  matching(offers_for([edition], ch("0-999"), none), typed, picked).first()?.value
}

test "a release's name picks that release, or else nothing" (
  number: u8,
  others: List<u8>,
  is_listed: Bool,
) {
  numbers = others.filter(it => it != number) + List.filled(if is_listed { 1 } else { 0 }, number)
  expected: Text? = if is_listed { "{number}" } else { none }
  expect picked_by_enter(numbers, "issue {number}", []) == expected
}

test "chapters that are typed as the page shows them pick just those, and only once" (
  span: Span,
  numbers: List<u8>,
) {
  set = Chapters { spans: [span] }
  for typed in [notation.write(set), notation.describe(set)] {
    expect picked_by_enter(numbers, typed, []) == notation.write(set)
    expect picked_by_enter(numbers, typed, [notation.write(set)]) is none
  }
}
