// Lays out a sheet in SVG: a title, the painted map in a chart's border, and a key.
import colors { Color }
import markup
import vectors { Vec2 }
import ./globe { Place }
import ./grid { Grid }
import ./paint
import ./tiles
import ./view { View }
import ./xml_limits

// The longer side of the map in the sheet's units, whatever its resolution.
pub const map_side = 1200.0
const margin = 70.0
const header_height = 124.0
const footer_height = 140.0

// `marks` are placed from the map's top left corner, and `key` from the left of the space below it.
pub data Sheet {
  title: Text,
  subtitle: Text,
  area: View,
  picture: Grid<Color>,
  marks: List<Html>,
  key: List<Html>,
  extra_height: F64 = 0.0,  // for a key of more than one row
}

// The multiples of a round step from `low` to `high`, of which there are 4 to 11.
pub fn ticks(low: F64, high: F64) -> List<F64> {
  require low < high

  decade = 10.0.pow(((high - low) / 10.0).log10().floor())
  step =
    decade * ([1.0, 2.0, 5.0].first_where(times => times * decade * 10.0 >= high - low) else 10.0)
  var values = List<F64>(), multiple = (low / step).ceil()
  while multiple * step <= high {
    values.push((multiple * step).round_to(6))
    multiple += 1.0
  }

  values
}

fn degrees_label(degrees: F64, positive: Str, negative: Str) -> Text {
  size = degrees.abs().round_to(6)
  side = if size == 0.0 or size == 180.0 { "" } else if degrees > 0.0 { positive } else { negative }
  "{size}°{side}"
}

fn latitude_label(lat: F64) -> Text { degrees_label(lat, "N", "S") }

fn longitude_label(lon: F64) -> Text {
  degrees_label((lon + 180.0).floor_mod(360.0) - 180.0, "E", "W")
}

// The room for the longest of these labels, even in a font with wide figures.
fn label_room(labels: [Text]) -> F64 {
  9.0 * F64(labels.map(label => label.char_count()).max() else panic("a side has ticks"))
}

// A close view has long latitude labels, and its sheet widens to hold them. A longitude label is
// centered on its tick, so the margin is always enough for that.
fn sheet_width(area: View, extent: Vec2<F64>) -> F64 {
  beside = 16.0 + label_room(ticks(area.south, area.north).map(latitude_label))
  max(map_side + 2.0 * margin, (extent.x + 2.0 * beside).ceil())
}

// Ticks and labels along the bottom and the left. In a narrow view, those that would overlap are
// left out.
fn graduations(area: View, extent: Vec2<F64>) -> List<Html> {
  var parts = List<Html>(), free_x = -1.0, free_y = extent.y + 1.0
  lons = ticks(area.west, area.east)
  spacing = max(80.0, label_room(lons.map(longitude_label)))
  for lon in lons {
    x = (area.locate(Place { lat: 0.0, lon }).x * extent.x).round_to(1)
    if x < free_x { continue }
    free_x = x + spacing
    parts.push("""
      <g transform="translate({x} {extent.y})"><path class="rule" d="M0 0v10"/>
      <text y="27" text-anchor="middle">{longitude_label(lon)}</text></g>
      """)
  }

  for lat in ticks(area.south, area.north) {
    y = (area.locate(Place { lat, lon: 0.0 }).y * extent.y).round_to(1)
    if y > free_y { continue }
    free_y = y - 20.0
    parts.push("""
      <g transform="translate(0 {y})"><path class="rule" d="M0 0h-10"/>
      <text x="-14" y="5" text-anchor="end">{latitude_label(lat)}</text></g>
      """)
  }

  parts
}

// Shrinks a long heading to fit the sheet. A letter is taken to be 0.6 times as wide as it's tall.
fn fitting_size(heading: Str, font_size: F64) -> F64 {
  min(font_size, (map_side / (0.6 * F64(heading.char_count()))).round_to(1))
}

const style: Html = embed "style.html"

pub fn Sheet.svg(self) -> Text {
  extent = @area.extent(map_side).map(length => length.round_to(2))
  width = sheet_width(@area, extent)
  left = ((width - extent.x) / 2.0).round()
  plain_height = (header_height + extent.y + footer_height).ceil()
  height = plain_height + @extra_height
  paper = paint.paper
  document: Html = """
    <svg xmlns="http://www.w3.org/2000/svg" viewBox="0 0 {width} {height}">
    <title>{@title}</title>
    {style}
    <rect width="100%" height="100%" fill="rgb({paper.red()},{paper.green()},{paper.blue()})"/>
    <g transform="translate({width / 2.0} 0)" text-anchor="middle">
    <text y="64" font-size="{fitting_size(@title, 38.0)}">{@title}</text>
    <text class="subtitle" y="96" font-size="{fitting_size(@subtitle, 18.0)}">{@subtitle}</text></g>
    <g transform="translate({left} {header_height})">
    <svg width="{extent.x}" height="{extent.y}">
    {tiles.cover(@picture, extent)}
    {@marks}
    </svg>
    <rect class="rule" width="{extent.x}" height="{extent.y}"/>
    <rect class="rule" x="-5" y="-5" width="{extent.x + 10.0}" height="{extent.y + 10.0}" stroke-width="2"/>
    {graduations(@area, extent)}
    </g>
    <g transform="translate({(width - map_side) / 2.0} {plain_height - 72.0})">{@key}</g>
    </svg>
    """
  xml_limits.with_gaps(document.xml()) + "\n"
}
