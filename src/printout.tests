// Cuts a printed plan into its sections. The test cook reads with these, so they mustn't use any of
// the program's code.

// Each begins with its title, apart from the first, which says how many meals are covered.
pub fn sections(printed: Str) -> List<Text> {
  printed.split_text("\n\n").map(each => "{each.trim_suffix("\n")}")
}

// The lines under the title that begins like this, without the section's own indent.
pub fn section(printed: Str, title: Str) -> List<Text> {
  all = sections(printed)
  found = all.first_where(each => each.starts_with(title)) else return []
  found.lines()[1..].map(line => "{line[2..]}")
}

// The same, without the spaces that line up a table's columns.
pub fn rows(printed: Str, title: Str) -> List<Text> {
  section(printed, title).map(line => squeezed(line))
}

pub fn squeezed(line: Str) -> Text { line.words().list().join(" ") }
