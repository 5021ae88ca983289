// The tabs and the search that narrow a list of conversations.

pub table Filter | label: Str {
  everything     | "All"
  unlocked       | "Unlocked"
  unread         | "Unread"
  own            | "Yours"
  reported       | "Reported"
}

// Each of its words is looked for in every post, so it has to be short.
pub type Search = Text where it.char_count() <= 200, "Keep the search to 200 characters."
