// The words under a net.
import unicode
import ./contours { Contours }
import ./dataset { Dataset }
import ./interval { Interval, levels_drawn }
import ./orientation { Kind }

table noun(kind: Kind) -> Str {
  :bedding   => "bedding"
  :joint     => "joint"
  :fold_axis => "fold axis"
}

// Returns the lines that go below the name.
pub fn details(dataset: Dataset, found: Contours, interval: Interval) -> List<Text> {
  readings = if dataset.reading_count == 1 { "reading" } else { "readings" }
  var lines: List<Text> = [
    "{dataset.reading_count} {noun(dataset.kind)} {readings}, spacing {dataset.spacing}°",
    "Interval {interval} σ, peak {found.in_sigmas(found.peak()).to_fixed(1)} σ",
    "Equal area, lower hemisphere",
  ]

  if found.circle.is_coarse_at(found.spacing) { lines.push("Coarse grid") }
  if levels_drawn(found, interval).is_empty() { lines.push("No contours") }
  lines
}

// Returns a name on one line, cut short if it might be over `room` wide. Widths are in hundredths
// of the font's size.
pub fn fitted(name: Str, room: Int) -> Text {
  whole = name.words().list().join(" ")
  if width_of(whole) <= room { return whole }

  var kept = ""
  for grapheme in unicode.graphemes(whole) {
    if width_of("{kept}{grapheme}…") > room { break }
    kept.add(grapheme)
  }

  "{kept}…"
}

// The reader's font isn't known, so these suit a wide one.
fn width_of(text: Str) -> Int {
  text.char_list().sum(c => match c {
    'm' | 'w' | 'M' | 'W' => 100
    'f' | 'i' | 'j' | 'l' | 'r' | 't' | ' ' | '.' | ',' | '-' => 45
    'a'..='z' | '0'..='9' => 65
    'A'..='Z' => 80
    else => if unicode.char_width(c) == 2 { 130 } else { 100 }
  })
}
