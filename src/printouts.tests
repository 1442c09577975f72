// Reads a printed history back, so that tests judge what the researcher sees.
import ./report
import ./samples { dossier_of }
import ./worlds { Span, days_of }

pub fn printed(documents: [Text]) -> Text { report.write(dossier_of(documents.join("; "))) }

// The lines under a heading, without the blank ones.
pub fn printed_section(documents: [Text], heading: Str) -> List<Text> {
  var lines = List<Text>(), is_inside = false
  for line in printed(documents).lines() {
    if line.starts_with(" ") {
      if is_inside { lines.push(line) }
    } else if not line.is_empty() {
      is_inside = line == heading
    }
  }

  lines
}

pub fn cells(row: Str) -> List<Text> {
  row.split_text("  ").map(cell => "{cell.trim()}").filter(cell => not cell.is_empty())
}

// What a reader takes printed dates to mean.
pub fn span_of(label: Str) -> Span {
  (start, end) = label.cut_text("..")
  Span { start: days_of(start), end: days_of(end else start) }
}
