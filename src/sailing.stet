// Sails voyages on a season's winds. These are blended at each step's own middle, and not read off
// a map, so that the results owe nothing to its size or its view.
import ./blend { Estimate, ReachKm, Survey }
import ./change { CalmKnots, CalmLimit }
import ./globe { Place }
import ./legs { Leg }
import ./readings { Season }
import ./voyages { Voyage }
import ./wind { Wind }

pub type Way = out | home
pub type Hindrance = blank | calm | headwind

// `hours` has the time that each step took, and `km` is their length, up to any that stopped it.
pub data Passage { hours: List<F64>, km: F64, stopped_by: Hindrance? }

// A voyage in one season.
pub data Trip { voyage: Voyage, out: Passage, home: Passage }

const max_knots = 6.0
const km_per_nautical_mile = 1.852
const hours_per_day = 24.0

type Pace = stopped(Hindrance) | half | full

// An angle off the bow counts to the nearest degree. These are the tangents, in millionths, of a
// hair under 59.5 and 89.5 degrees, so that a half rounds up in spite of a wind's own rounding.
const headwind_slope = 1_697_660
const half_pace_slope = 114_577_000
const slope_unit = 1_000_000

// `ahead` is a wind from dead ahead, of any speed.
fn pace(found: Estimate?, ahead: Wind, limit: CalmLimit) -> Pace {
  air = found?.wind else return :stopped(:blank)
  if change.is_calm(air, limit) { return :stopped(:calm) }

  along: i128 = air.east * ahead.east + air.north * ahead.north
  across = i128((air.east * ahead.north - air.north * ahead.east).abs())
  if across * slope_unit <= along * headwind_slope { return :stopped(:headwind) }
  if across * slope_unit <= along * half_pace_slope { :half } else { :full }
}

// The strongest wind keeps its bearing most exactly.
fn dead_ahead(step: Leg) -> Wind { Wind.blowing_from(step.course, 250.0) }

fn wind_for(step: Leg, survey: Survey) -> Estimate? {
  survey.estimate(step.place_at(0.5).position())
}

fn hours_at_full_pace(step: Leg, found: Estimate?) -> F64 {
  air = found?.wind else panic("a blank isn't sailed")
  step.km / (min(air.knots() / 3.0, max_knots) * km_per_nautical_mile)
}

fn sail(steps: [Leg], survey: Survey, limit: CalmLimit) -> Passage {
  var hours = List<F64>(), km = 0.0
  for step in steps {
    found = wind_for(step, survey)
    match pace(found, dead_ahead(step), limit) {
      :stopped(hindrance) => return Passage { hours, km, stopped_by: hindrance }
      :half => hours.push(2.0 * hours_at_full_pace(step, found))
      :full => hours.push(hours_at_full_pace(step, found))
    }

    km += step.km
  }

  Passage { hours, km, stopped_by: none }
}

fn steps_of(voyage: Voyage, way: Way) -> List<Leg> {
  match way {
    :out => voyage.legs.flat_map(leg => leg.steps())
    :home => voyage.legs.reversed().flat_map(leg => leg.reversed().steps())
  }
}

fn Trip.new(voyage: Voyage, survey: Survey, limit: CalmLimit) -> Trip {
  Trip {
    voyage,
    out: sail(steps_of(voyage, :out), survey, limit),
    home: sail(steps_of(voyage, :home), survey, limit),
  }
}

pub fn trips(fleet: [Voyage], season: Season, reach: ReachKm, calm: CalmKnots) -> List<Trip>
    uses nothing {
  survey = Survey(season.readings, reach)
  fleet.map(voyage => Trip(voyage, survey, change.calm_limit(calm)))
}

pub fn Passage.days(self) -> F64 { @hours.sum() / hours_per_day }

fn Trip.passage(self, way: Way) -> read Passage {
  match way {
    :out => @out
    :home => @home
  }
}

// Out comes before home.
pub fn Trip.ways_arriving(self) -> List<Way> {
  Way.all.filter(way => @passage(way).stopped_by is none)
}

// Where the dhow is as each whole day ends.
pub fn Trip.day_ends(self, way: Way) -> List<Place> {
  steps = steps_of(@voyage, way)
  var places = List<Place>(), until_day_ends = hours_per_day
  for at, hours in @passage(way).hours {
    while until_day_ends <= hours {
      places.push(steps[at].place_at(until_day_ends / hours))
      until_day_ends += hours_per_day
    }

    until_day_ends -= hours
  }

  places
}
