// Lists every voyage and its results in one season, below the key.
import markup
import unicode
import unicode/wrapping
import ./chart
import ./logbook
import ./route_ink
import ./route_marks
import ./sailing { Trip }

const line_height = 19.0
const gap = 12.0

// The font isn't known, and a name mustn't run off the sheet, so these widths are on the safe side.
fn letter_width(c: Char) -> F64 {
  match c {
    'a'..='l' | 'n'..='v' | 'x'..='z' | '0'..='9' | ' ' => 11.0
    else => if Int(c) < 0x80 { 16.0 } else { 22.0 }
  }
}

fn width(text: Str) -> F64 { text.char_list().sum(letter_width) }

// Cuts a word that's too long for a line, and leaves any other line as it is.
fn broken(line: Str, room: F64) -> List<Text> {
  var pieces = List<Text>(), piece = ""
  for letter in unicode.graphemes(line) {
    if not piece.is_empty() and width(piece) + width(letter) > room {
      pieces.push(replace(edit piece, ""))
    }

    piece.add(letter)
  }

  pieces + [piece]
}

fn wrapped(name: Str, room: F64) -> List<Text> {
  wrapping.at_spaces(name, room, width).flat_map(line => broken(line, room))
}

// Returns the list, placed as the key's entries are and from `top` down, and where it ends.
pub fn list(trips: [Trip], top: F64) -> (List<Html>, F64) {
  column = max(40.0, route_marks.badge_size(trips.size).x)
  left = column + 10.0
  var entries = List<Html>(), y = top
  for at, trip in trips {
    names = wrapped(trip.voyage.name, chart.map_side - left)
    heading: List<Html> = List.filled_by(names.size, row => {
      "<text x='{left}' y='{13.0 + line_height * F64(row)}' font-weight='bold'>{names[row]}</text>"
    })

    results = "{logbook.distance(trip.voyage.km())}: {logbook.results(trip)}"
    entries.push("""
      <g class="listed" transform="translate(0 {y})">
      <g transform="translate({column / 2.0} 17)">{route_ink.badge(at + 1)}</g>
      {heading}<text x="{left}" y="{13.0 + line_height * F64(names.size)}">{results}</text></g>
      """)
    y += line_height * F64(names.size + 1) + gap
  }

  (entries, y)
}
