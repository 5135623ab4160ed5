// Puts the paint on the sheet in tiles, since a large picture won't fit in one attribute.
//
// Tiles that only met would show a seam: a renderer lets the paper through along a picture's edge,
// and has no neighbors to smooth its last pixels with. So they overlap, and each is cut off in the
// middle of its overlap with the one beneath it, where both are drawn alike.
import codec
import colors { Color }
import markup
import vectors { Vec2 }
import ./grid { Grid }
import ./png
import ./xml_limits

// In pixels. The overlap is still a screen's pixel wide in a thumbnail of the largest map. Both are
// multiples of 128, so tiles stay in step when a renderer shrinks them by halving.
const side = 1536
const overlap = 128

// A tile's columns or rows. It holds `start..end`, and shows `shown_from..end`.
data Span { start: Size, shown_from: Size, end: Size }

fn spans(length: Size) -> List<Span> {
  var found: List<Span> = [Span { start: 0, shown_from: 0, end: min(side, length) }]
  for covered in side..length by side - overlap {
    start = covered - overlap
    found.push(Span { start, shown_from: start + overlap / 2, end: min(start + side, length) })
  }

  found
}

fn tile(picture: Grid<Color>, columns: Span, rows: Span) -> Html {
  part = grid.filled_by(columns.end - columns.start, rows.end - rows.start, (x, y) => {
    picture.at(columns.start + x, rows.start + y)
  })

  encoded: xml_limits.Attribute = codec.base64(png.encode(part))
  pixels = Url.picture("data:image/png;base64,{encoded}") else panic("that is a PNG")
  (left, top) = (columns.shown_from, rows.shown_from)
  (width, height) = (columns.end - left, rows.end - top)
  """
    <svg x="{left}" y="{top}" width="{width}" height="{height}" viewBox="{left} {top} {width} {height}">
    <image x="{columns.start}" y="{rows.start}" width="{part.width}" height="{part.height}" preserveAspectRatio="none" href="{pixels}"/>
    </svg>
    """
}

// Stretches the picture over a rectangle of this extent.
pub fn cover(picture: Grid<Color>, extent: Vec2<F64>) -> Html {
  drawn = spans(picture.height).flat_map(rows => {
    spans(picture.width).map(columns => tile(picture, columns, rows))
  })

  (across, down) = (extent.x / F64(picture.width), extent.y / F64(picture.height))
  "<g class='paint' transform='scale({across} {down})'>{drawn}</g>"
}
