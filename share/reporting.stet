// The page says this in place of the report menu, and the server to a page that's out of date.
pub const dismissed =
  "Your report was dismissed. You can report this again if its author changes it."
