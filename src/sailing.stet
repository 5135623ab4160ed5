// Sails voyages on a season's winds. These are blended at each step's own middle, and not read off
// a map, so that the results owe nothing to its size or its view.
import ./angles { Angle, turns_at_most }
import ./blend { Estimate, ReachKm, Survey }
import ./calms { CalmKnots, CalmLimit, blows }
import ./globe { Place }
import ./legs { Leg }
import ./readings { Season }
import ./voyages { Voyage }
import ./wind { Wind }

pub type Way = out | home
pub type Hindrance = blank | calm | headwind

// `hours` has the time that each step took, and `km` is their length, up to any that stopped it.
pub data Passage { hours: List<F64>, km: F64, stopped_by: Hindrance? }

// A voyage in one season.
pub data Trip { voyage: Voyage, out: Passage, home: Passage }

const max_knots = 6.0
const km_per_nautical_mile = 1.852
const hours_per_day = 24.0

type Pace = stopped(Hindrance) | half | full

// An angle off the bow counts to the nearest degree. These are the tangents, in millionths, of a
// hair under 59.5 and 89.5 degrees, so that a half rounds up in spite of a wind's own rounding.
const headwind_slope = 1_697_660
const half_pace_slope = 114_577_000
const slope_unit = 1_000_000

// The claims' angles are worked out from degrees, so that they owe nothing to those slopes.
const just_headwind = Angle.of_degrees(59.499)
const just_past_headwind = Angle.of_degrees(59.501)
const just_half_pace = Angle.of_degrees(89.499)
const just_past_half_pace = Angle.of_degrees(89.501)

// `ahead` is a wind from dead ahead, of any speed.
fn pace(found: Estimate?, ahead: Wind, limit: CalmLimit) -> Pace {
  claim (result == :stopped(:blank)) == (found is none)
  claim if found is some(blended) {
    (result == :stopped(:calm)) == not blows(blended.wind, limit)
  }

  // The lines are at 59.5 and 89.5 degrees off the bow, to a thousandth of a degree.
  claim if found is some(blended) and result == :stopped(:headwind) {
    turns_at_most(blended.wind, ahead, just_past_headwind)
  }

  claim if found is some(blended) and result is :half | :full {
    not turns_at_most(blended.wind, ahead, just_headwind)
  }

  claim if found is some(blended) and result == :half {
    turns_at_most(blended.wind, ahead, just_past_half_pace)
  }

  claim if found is some(blended) and result == :full {
    not turns_at_most(blended.wind, ahead, just_half_pace)
  }

  air = found?.wind else return :stopped(:blank)
  if calms.is_calm(air, limit) { return :stopped(:calm) }

  along: i128 = air.east * ahead.east + air.north * ahead.north
  across = i128((air.east * ahead.north - air.north * ahead.east).abs())
  if across * slope_unit <= along * headwind_slope { return :stopped(:headwind) }
  if across * slope_unit <= along * half_pace_slope { :half } else { :full }
}

// The strongest wind keeps its bearing most exactly.
fn dead_ahead(step: Leg) -> Wind { Wind.blowing_from(step.course, 250.0) }

fn wind_for(step: Leg, survey: Survey) -> Estimate? {
  survey.estimate(step.place_at(0.5).position())
}

fn hours_at_full_pace(step: Leg, found: Estimate?) -> F64 {
  air = found?.wind else panic("a blank isn't sailed")
  step.km / (min(air.knots() / 3.0, max_knots) * km_per_nautical_mile)
}

// A step has a wind, which is neither calm nor a headwind.
spec fn is_fair(step: Leg, survey: Survey, limit: CalmLimit) -> Bool {
  wind_for(step, survey) is some(found)
    and blows(found.wind, limit)
    and not turns_at_most(found.wind, dead_ahead(step), just_headwind)
}

// Only fair steps are sailed, and a dhow arrives just if it has sailed them all.
spec fn is_sound(passage: Passage, steps: [Leg], survey: Survey, limit: CalmLimit) -> Bool {
  passage.hours.size <= steps.size
    and (passage.stopped_by is none) == (passage.hours.size == steps.size)
    and every at in 0..passage.hours.size { is_fair(steps[at], survey, limit) }
}

fn sail(steps: [Leg], survey: Survey, limit: CalmLimit) -> Passage {
  claim is_sound(result, steps, survey, limit)

  // It's stopped only by the next step, and for that step's own reason.
  claim if result.stopped_by is some(hindrance) {
    steps.get(result.hours.size) is some(next)
      and pace(wind_for(next, survey), dead_ahead(next), limit) == :stopped(hindrance)
  }

  var hours = List<F64>(), km = 0.0
  for step in steps {
    found = wind_for(step, survey)
    match pace(found, dead_ahead(step), limit) {
      :stopped(hindrance) => return Passage { hours, km, stopped_by: hindrance }
      :half => hours.push(2.0 * hours_at_full_pace(step, found))
      :full => hours.push(hours_at_full_pace(step, found))
    }

    km += step.km
  }

  Passage { hours, km, stopped_by: none }
}

fn steps_of(voyage: Voyage, way: Way) -> List<Leg> {
  match way {
    :out => voyage.legs.flat_map(leg => leg.steps())
    :home => voyage.legs.reversed().flat_map(leg => leg.reversed().steps())
  }
}

fn Trip.new(voyage: Voyage, survey: Survey, limit: CalmLimit) -> Trip {
  claim is_sound(result.out, steps_of(voyage, :out), survey, limit)
  claim is_sound(result.home, steps_of(voyage, :home), survey, limit)

  Trip {
    voyage,
    out: sail(steps_of(voyage, :out), survey, limit),
    home: sail(steps_of(voyage, :home), survey, limit),
  }
}

pub fn trips(fleet: [Voyage], season: Season, reach: ReachKm, calm: CalmKnots) -> List<Trip>
    uses nothing {
  claim result.size == fleet.size

  // Each voyage is sailed as if it were the only one.
  claim every at, trip in result {
    identical(trip, Trip(fleet[at], Survey(season.readings, reach), calms.calm_limit(calm)))
  }

  survey = Survey(season.readings, reach)
  fleet.map(voyage => Trip(voyage, survey, calms.calm_limit(calm)))
}

pub fn Passage.days(self) -> F64 { @hours.sum() / hours_per_day }

fn Trip.passage(self, way: Way) -> read Passage {
  match way {
    :out => @out
    :home => @home
  }
}

// Out comes before home.
pub fn Trip.ways_arriving(self) -> List<Way> {
  Way.all.filter(way => @passage(way).stopped_by is none)
}

// Where the dhow is as each whole day ends.
pub fn Trip.day_ends(self, way: Way) -> List<Place> {
  steps = steps_of(@voyage, way)
  var places = List<Place>(), until_day_ends = hours_per_day
  for at, hours in @passage(way).hours {
    while until_day_ends <= hours {
      places.push(steps[at].place_at(until_day_ends / hours))
      until_day_ends += hours_per_day
    }

    until_day_ends -= hours
  }

  places
}
