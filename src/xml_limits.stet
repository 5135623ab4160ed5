// librsvg reads with libxml2, which by default gives up once it's holding 10,000,000 bytes of a
// file. It holds all of a tag, and is only sure to let go of earlier ones in a stretch of text
// that's longer than the 4,000 bytes that it reads at a time.

// No picture or path may be longer than this.
pub const max_attribute_bytes = 9_500_000
pub type Attribute = Text where it.size <= max_attribute_bytes

const gap = " ".repeat(8192)
const bytes_before_gap = 250_000

// Puts in runs of spaces, often enough that any attribute within the limit can be read. They go
// after empty elements, as all the long ones are, where a space changes nothing that's drawn.
pub fn with_gaps(xml: Str) -> Text {
  var spaced = "", last_gap = 0
  for at, piece in xml.split_text("/>").list() {
    if at > 0 { spaced.add("/>") }
    if spaced.size - last_gap > bytes_before_gap {
      spaced.add(gap)
      last_gap = spaced.size
    }

    spaced.add(piece)
  }

  spaced
}
