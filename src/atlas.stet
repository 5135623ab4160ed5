// Makes the maps. They share one view, one scale of speeds, one sheet of noise and one layer of
// harbors, which goes on last so that nothing is drawn over a name. The wind's marks go just under
// that, since the land would dim them, and a shore or a route that ran along one would hide it.
import markup
import vectors { Vec2, Vec3 }
import ./blend { ReachKm, Survey }
import ./calms { CalmKnots }
import ./change { Change }
import ./chart { Sheet }
import ./coast
import ./coast_ink
import ./field { Field }
import ./flow { Flow }
import ./globe
import ./grid { Grid }
import ./harbors
import ./key
import ./land { Land }
import ./paint
import ./projection
import ./readings { Reading, Season }
import ./route_ink
import ./route_marks
import ./routes
import ./sailing { Trip }
import ./strokes { Texture }
import ./view { Resolution, View }
import ./whirls
import ./wind
import ./wind_ink
import ./wind_marks { WindMarks }

pub data Plan {
  area: View,
  coast: List<coast.Feature>,
  resolution: Resolution,
  reach: ReachKm,
  calm: CalmKnots,
  seed: Int,
}

pub type Atlas {
  plan: Plan,
  top_knots: Int,
  grain: Texture,
  land: Land,
  pub readonly harbors: harbors.Layer,
}

// What's worked out for a season before any map of it is drawn.
pub type Study { name: Text, reading_count: Size, winds: Field, flow: Flow, texture: Texture }

// A finished map, and a line about what it shows.
pub data Plate { svg: Text, summary: Text }

fn next_5_knots_above(air: wind.Wind) -> Int {
  claim air.is_at_most(result * wind.units_per_knot) by { wind.knots_is_close(air, result) }

  // Rounding to a vector can take most of a unit off a reading's speed, as it does at 10 knots
  // from the north-east.
  knots = air.knots() + 1.0 / F64(wind.units_per_knot)
  whole_knots = knots.to_int() else panic("a speed is finite")
  (whole_knots + 1).round_up(5)
}

// A blend is no faster than the fastest reading, so the scale ends at the next 5 knots above that.
fn top_of_scale(seasons: [Season]) -> Int {
  claim every season in seasons {
    every reading in season.readings { reading.wind.is_at_most(result * wind.units_per_knot) }
  }

  var top = 5  // --nearby can set every reading aside.
  for season in seasons {
    for reading in season.readings { top = max(top, next_5_knots_above(reading.wind)) }
  }

  top
}

// Whether a wind is no faster than the top of the scale.
pub spec fn Atlas.has_room_for(self, air: wind.Wind) -> Bool {
  air.is_at_most(@top_knots * wind.units_per_knot)
}

pub fn Atlas.new(plan: Plan, seasons: [Season]) -> Atlas uses nothing {
  claim identical(result.plan, plan)
  claim every season in seasons {
    every reading in season.readings { result.has_room_for(reading.wind) }
  }

  (width, height) = plan.area.pixels(plan.resolution)
  Atlas {
    plan,
    top_knots: top_of_scale(seasons),
    grain: strokes.noise(width, height, plan.seed),
    land: Land(plan.coast),
    harbors: harbors.lay_out(plan.coast, plan.area),
  }
}

// Where the pixel at `index` is on the globe. Only claims use this.
fn Atlas.position(self, index: Size) -> Vec3<F64> {
  (width, height) = (@grain.width, @grain.height)
  field.position(@plan.area, width, height, index % width, index / width)
}

// Whether a reading is within the plan's reach of the pixel at `index`. Only claims use this.
fn Atlas.reaches(self, reading: Reading, index: Size) -> Bool {
  reach = globe.chord(@plan.reach)
  (reading.place.position() - @position(index)).length_squared() <= reach * reach
}

pub fn Atlas.study(self, season: Season) -> Study uses nothing {
  claim result.winds.width == @grain.width and result.winds.height == @grain.height
  claim every index, cell in result.winds.cells {
    (cell is none) == every reading in season.readings { not @reaches(reading, index) }
  }

  // A pixel's wind blows toward a quarter only if one of this season's readings near it does.
  claim every index, cell in result.winds.cells {
    every quarter: wind.Quarter {
      if cell is some(found) and found.wind.toward(quarter) > 0 {
        any reading in season.readings {
          @reaches(reading, index) and reading.wind.toward(quarter) > 0
        }
      }
    }
  }

  // Each wind is the blend of this season's readings at that pixel, so its speed is right too.
  claim every index, cell in result.winds.cells {
    identical(cell, Survey(season.readings, @plan.reach).estimate(@position(index)))
  }

  // A scale that holds the readings holds every pixel's wind.
  claim if every reading in season.readings { @has_room_for(reading.wind) } {
    every cell in result.winds.cells {
      if cell is some(found) { @has_room_for(found.wind) }
    }
  }

  // The strokes and the arrows follow those same winds.
  claim identical(result.flow, Flow(result.winds, projection.pixel_size(result.winds, @plan.area)))
  claim identical(result.texture, strokes.smear(@grain, result.flow))

  winds = field.fill(Survey(season.readings, @plan.reach), @plan.area, @grain.width, @grain.height)
  flow = Flow(winds, projection.pixel_size(winds, @plan.area))
  texture = strokes.smear(@grain, flow)
  Study { name: season.name, reading_count: season.readings.size, winds, flow, texture }
}

fn percent(part: Int, whole: Int) -> Text { "{(100.0 * F64(part) / F64(whole)).to_fixed(1)}%" }

// All that's drawn over a season's paint, from the bottom up.
fn Atlas.season_marks(self, on_wind: WindMarks, trips: [Trip]) -> List<Html> {
  arrivals = routes.arrivals(trips, @plan.area)
  on_routes = route_marks.place(arrivals, @harbors.taken, on_wind.points())
  [
    coast_ink.draw(@plan.coast, @plan.area),
    route_ink.draw(arrivals, on_routes),
    wind_ink.draw(on_wind),
    @harbors.ink,
  ]
}

pub fn Atlas.season_map(self, study: Study, trips: [Trip]) -> Plate uses nothing {
  claim before Sheet.svg(drawn) {
    drawn.marks.last() is some(top) and identical(top, @harbors.ink)
  }

  claim before Sheet.svg(drawn) {
    drawn.picture.cells.size == study.winds.cells.size and every index, cell in study.winds.cells {
      if cell is none { drawn.picture.cells[index] == paint.paper }
    }
  }

  // The colors, the strokes, the arrows and the whirls all come from this study.
  claim before paint.speeds(winds, texture, _) {
    identical(winds, study.winds) and identical(texture, study.texture)
  }

  claim before wind_marks.arrows_at(_, flow, _, _) { identical(flow, study.flow) }
  claim before whirls.find(winds, _) { identical(winds, study.winds) }

  // The paint and its key have the one scale that all seasons share.
  claim before paint.speeds(_, _, top_knots) { top_knots == @top_knots }
  claim before key.speed_scale(top_knots) { top_knots == @top_knots }

  source = study.reading_count.with_noun("reading", "readings")
  on_wind = wind_marks.place(study.winds, study.flow, @plan.area, @land)
  (entries, extra_height) = key.season(@top_knots, @plan.reach, trips)
  sheet = Sheet {
    title: study.name,
    subtitle: "Each stroke follows the wind, filled in from {source}",
    area: @plan.area,
    picture: paint.speeds(study.winds, study.texture, @top_knots),
    marks: @season_marks(on_wind, trips),
    key: entries,
    extra_height,
  }

  covered = percent(study.winds.cells.count(cell => cell is not none), study.winds.cells.size)
  whirl_count = on_wind.rings.size.with_noun("whirl", "whirls")
  Plate { svg: sheet.svg(), summary: "{source}, wind on {covered} of the map, {whirl_count}" }
}

// A calm or a blank doesn't have two directions to compare. `point` is in pixels.
fn has_directions(changes: Grid<Change?>, point: Vec2<F64>) -> Bool {
  index = changes.index_under(point) else return false
  changes.cells[index] is some(class) and class != :calm
}

// Each season's arrow, side by side, wherever both fit clear of calms and blanks.
fn Atlas.paired_arrows(self, first: Study, second: Study, changes: Grid<Change?>) -> List<Html> {
  pixel = projection.pixel_size(changes, @plan.area)
  var drawn = List<Html>()
  for site in wind_marks.arrow_sites(@plan.area) {
    index = changes.index_under(site / pixel) else continue
    heading = first.winds.cells[index]?.wind.on_map().normalize() else continue
    aside = heading.perpendicular() * 8.0
    pale = wind_marks.arrow_through(site + aside, first.flow, @plan.area, @land) else continue
    dark = wind_marks.arrow_through(site - aside, second.flow, @plan.area, @land) else continue
    if (pale + [site] + dark).all(point => has_directions(changes, point / pixel)) {
      drawn += [wind_ink.arrow(dark, :dark), wind_ink.arrow(pale, :pale)]
    }
  }

  drawn
}

fn shares(changes: Grid<Change?>) -> Text {
  classed = changes.cells.count(cell => cell is not none)
  if classed == 0 { return "no pixel has a wind in both seasons" }
  Change.all
    .map(class => "{percent(change.count(changes.cells, class), classed)} {class.name}")
    .join(", ")
}

pub fn Atlas.reversal_map(self, first: Study, second: Study) -> Plate uses nothing {
  claim before Sheet.svg(drawn) {
    drawn.marks.last() is some(top) and identical(top, @harbors.ink)
  }

  claim before Sheet.svg(drawn) {
    drawn.picture.cells.size == first.winds.cells.size
      and drawn.picture.cells.size == second.winds.cells.size
      and every index, color in drawn.picture.cells {
        if first.winds.cells[index] is some(a) and second.winds.cells[index] is some(b) {
          paint.is_shade_of(color, change.classify(a.wind, b.wind, calms.calm_limit(@plan.calm)))
        } else {
          color == paint.paper
        }
      }
  }

  changes = change.compare(first.winds, second.winds, calms.calm_limit(@plan.calm))

  // The seasons' strokes line up where the wind reverses or holds, and cross where it turns.
  weave = grid.filled_by(changes.width, changes.height, (x, y) => {
    (first.texture.at(x, y) + second.texture.at(x, y)) / 2.0
  })

  sheet = Sheet {
    title: "Where the wind reverses",
    subtitle: "{first.name} (pale arrows) and {second.name} (dark arrows)",
    area: @plan.area,
    picture: paint.classes(changes, weave),
    marks: [coast_ink.draw(@plan.coast, @plan.area)]
      + @paired_arrows(first, second, changes)
      + [@harbors.ink],
    key: key.classes(@plan.calm, @plan.reach),
  }

  Plate { svg: sheet.svg(), summary: shares(changes) }
}
