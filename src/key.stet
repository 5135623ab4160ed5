// Makes the key below each map. An entry is placed by its distance from the left.
import colors { Color }
import markup
import vectors { vec2 }
import ./change { Change }
import ./chart
import ./paint
import ./roster
import ./route_ink
import ./sailing { Trip }
import ./wind_ink

// `symbol` is drawn around the origin, and is up to 40 units wide.
fn entry(left: F64, symbol: Html, name: Str, meaning: Str) -> Html {
  """
    <g transform="translate({left + 20.0} 16)">{symbol}
    <text x="30" y="-3" font-weight="bold">{name}</text><text x="30" y="14">{meaning}</text></g>
    """
}

fn swatch(color: Color) -> Html {
  """
    <rect x="-20" y="-15" width="40" height="30" stroke="#2b2a33" fill="rgb({color.red()},{color.green()},{color.blue()})"/>
    """
}

// Puts a symbol on the color that it's usually seen against.
fn on_paint(symbol: Html) -> Html { "{swatch(paint.speed_color(0.33))}{symbol}" }

// This goes at the far left.
fn speed_scale(top_knots: Int) -> Html {
  width = 400.0
  stops: List<Html> = List.filled_by(25, index => {
    share = F64(index) / 24.0
    color = paint.speed_color(share)
    """
      <stop offset="{share.round_to(4)}" stop-color="rgb({color.red()},{color.green()},{color.blue()})"/>
      """
  })

  labels: List<Html> = chart.ticks(0.0, F64(top_knots)).map(knots => {
    """
      <g transform="translate({(width * knots / F64(top_knots)).round_to(1)} 18)">
      <path class="rule" d="M0 0v5"/><text y="20" text-anchor="middle">{knots}</text></g>
      """
  })

  """
    <linearGradient id="speeds">{stops}</linearGradient>
    <rect y="1" width="{width}" height="17" stroke="#2b2a33" fill="url(#speeds)"/>
    {labels}<text x="{width + 12.0}" y="14" font-weight="bold">Knots</text>
    """
}

// The whole of the reversal map's key.
pub fn classes(calm_knots: F64, reach_km: F64) -> List<Html> {
  entries = Change.all.map(class => {
    (name, meaning) = match class {
      :reversing => ("Reversing", "turns by 120° or more")
      :turning => ("Turning", "turns by 46° to 119°")
      :steady => ("Steady", "turns by 45° or less")
      :calm => ("Calm", "under {calm_knots} knots in either season")
    }

    entry(210.0 * F64(Int(class)), swatch(paint.class_color(class)), name, meaning)
  })

  unclassed = "a season has no reading within {reach_km} km"
  entries + [entry(900.0, swatch(paint.paper), "Blank", unclassed)]
}

// Where each column of a season's key starts. The first is wide enough for the scale of speeds.
const season_columns = [0.0, 500.0, 740.0, 980.0]

// A second row for a season's key, with the list of voyages below it, and the height that they add.
fn voyages(trips: [Trip]) -> (List<Html>, F64) {
  if trips.is_empty() { return ([], 0.0) }

  row_height = 58.0
  entries = [
    entry(
      season_columns[0],
      on_paint(route_ink.line_symbol()),
      "Voyage",
      "arrives this season, each way that its arrowheads point",
    ),
    entry(
      season_columns[1],
      on_paint(route_ink.day_symbol()),
      "Day",
      "a whole day's sailing ends here, on the way out if both ways arrive",
    ),
  ]

  row: Html = "<g transform='translate(0 {row_height})'>{entries}</g>"
  (list, bottom) = roster.list(trips, 2.0 * row_height)
  ([row] + list, bottom - row_height)
}

// The whole of a season's key, and the height that its voyages add to the sheet.
pub fn season(top_knots: Int, reach_km: F64, trips: [Trip]) -> (List<Html>, F64) {
  arrow = wind_ink.arrow([vec2(-13.0, 0.0), vec2(13.0, 0.0)], :pale)
  whirl = wind_ink.whirl_symbol(:clockwise, 10.0)
  first_row = [
    speed_scale(top_knots),
    entry(season_columns[1], on_paint(arrow), "Arrow", "the wind blows this way"),
    entry(season_columns[2], on_paint(whirl), "Whirl", "the wind goes round"),
    entry(season_columns[3], swatch(paint.paper), "Blank", "no reading within {reach_km} km"),
  ]

  (below, extra_height) = voyages(trips)
  (first_row + below, extra_height)
}
