// Picks parts out of a printed report, for tests to compare.

// The status under each hot spot's title, in the order of their ranks.
pub fn statuses_in(text: Str) -> Text {
  text.lines().filter_map(line => line.strip_prefix("   Status: ")?.strip_suffix(".")).join(", ")
}

// The rows of the table whose last column has this title, with single spaces.
pub fn rows_under(title: Str, text: Str) -> List<Text> {
  (_, some(rest)) = text.cut_text("  {title}\n") else return []
  rest.cut_text("\n\n").0.lines().map(line => line.words().list().join(" "))
}
