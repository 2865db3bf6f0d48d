// Reads lines, tables and charts back from the text that the game prints. This imports nothing of
// the game's, so that it can't share a mistake with the code that wrote them.

// All that follows the first place where a text is printed.
pub fn after(printed: Str, text: Str) -> Str {
  printed.cut_text(text).1 else panic("it isn't printed")
}

pub data DawnRow { hour: Int, deed: Text, routes: Int, suspected: Text, truth: Text }

// The ten rows of the first dawn table that's printed.
pub fn dawn_table(printed: Str) -> List<DawnRow> {
  after(printed, "Suspected").lines()[1..=10].map(line => {
    cells = line.split_text("  ").filter(cell => not cell.is_blank()).map(cell => cell.trim())

    // What Apollo found comes between these, but only from hour 5.
    [hour, deed] = cells.first_items(2) else panic("the row is too short")
    [routes, suspected, truth] = cells.last_items(3) else panic("the row is too short")
    DawnRow {
      hour: hour.to_int() else panic("that's no hour"),
      deed,
      routes: routes.replace(",", "").to_int() else panic("that's no count"),
      suspected,
      truth,
    }
  })
}

// The two charts that a dawn report begins with: the true trail, and Apollo's suspicions.
pub fn dawn_charts(report: Str) -> (Text, Text) {
  lines = report.lines()[2..17].map(line => line.pad_end(80))
  (lines.map(line => line[..40]).join("\n"), lines.map(line => line[40..]).join("\n"))
}

// What's written under a place's name or initial, on the chart that a text begins with.
pub fn caption(picture: Str, label: Str) -> Text {
  lines = picture.split('\n').list()
  row = lines.find_where(line => line.contains(label)) else panic("there's no chart")
  middle = (lines[row].find_bytes(label) else panic("it was just found")) + label.size / 2
  lines[row + 1].pad_end(80)[middle - 3..middle + 4].trim()
}

// The lines that a match adds to its nights.
pub fn match_lines(printed: Str) -> List<Text> {
  printed.lines()
    .filter(
      line => line.starts_with("=== ")
        or line.starts_with("Score: ")
        or line.starts_with("Apollo remembers")
        or line.ends_with(" the match.")
        or line == "The match is drawn."
    )
    .map(line => Text(line))
}
