// The command. Only this module reads or writes files.
import cli
import io
import system
import unicode
import ./atlas { Atlas, Plan, Plate, Study }
import ./blend
import ./calms
import ./coast
import ./file_names
import ./harbors { Harbor }
import ./logbook
import ./nearby
import ./readings { Season }
import ./sailing { Trip }
import ./view { View }
import ./voyages { Voyage }

// Paints each season's winds as flowing strokes, and a map of where they reverse.
data Options {
  readings: cli.File,            // a CSV file with the columns season, lat, lon, from and knots
  out: cli.File,                 // the folder to save the maps in
  coast: cli.File?,              // a GeoJSON file of land, shores and named harbors
  voyages: cli.File?,            // a CSV file with the columns voyage, harbor, lat and lon
  view: View?,                   // the maps' edges in degrees, which otherwise fit the readings
  reach: blend.ReachKm = 600.0,  // leave blank what's farther than this from every reading
  nearby: Bool,                  // count and scale by just the readings that reach the view
  calm: calms.CalmKnots = 3.0,   // a wind slower than this is calm
  compare: List<Text>,           // give this twice, to choose two seasons from more
  size: view.Resolution = 1500,  // pixels along a map's longer side
  seed: Int = 1,                 // chooses the noise that's smeared
}

Options is cli.Cli {
  readings as "READINGS"
  out as "-o --out FOLDER"
  view as "--view W,S,E,N"
  reach as "--reach KM"
  calm as "--calm KNOTS"
  compare as "--compare SEASON"
}

// Each holds the message for the user.
type Failure = bad_input(Text) | write_failed(Text)

// `save` is the only way to change a file.
claim never uses files except [files.read, save]

// `cli.read` keeps an option's last value, which would lose the earlier file. Its `reject_repeats`
// covers every option, and the help calls a List repeatable, so these are counted here. A value
// can't be mistaken for one, since one that starts with a dash has to be joined to its option.
fn refuse_second_files() {
  args = Env.args().map(arg => "{arg}")
  words = args[..args.find("--") else args.size]
  for option in ["--coast", "--voyages"] {
    if words.count(word => word.cut('=').0 == option) > 1 {
      fail Failure.bad_input("{option} can't be given more than once")
    }
  }
}

fn read_text(file: cli.File) -> Text {
  io.read_text(file.path()) catch e { fail Failure.bad_input("{e.unquoted()}") }
}

fn read_seasons(file: cli.File) -> List<Season> {
  text = read_text(file)
  seasons = readings.parse(text) catch e { fail Failure.bad_input("{file.text()}: {e}") }
  if seasons.is_empty() {
    fail Failure.bad_input("{file.text()}: there are no readings")
  }

  seasons
}

fn read_coast(file: cli.File) -> List<coast.Feature> {
  text = read_text(file)
  coast.parse(text) catch e { fail Failure.bad_input("{file.text()}: {e}") }
}

fn read_voyages(file: cli.File, features: [coast.Feature]) -> List<Voyage> {
  text = read_text(file)
  found = voyages.parse(text, features) catch e { fail Failure.bad_input("{file.text()}: {e}") }
  if found.is_empty() {
    fail Failure.bad_input("{file.text()}: there are no voyages")
  }

  found
}

fn choose_view(options: Options, seasons: [Season]) -> View {
  places = seasons.flat_map(season => season.readings.map(reading => reading.place))
  options.view
    else view.around(places, options.reach / 2.0)
    else fail Failure.bad_input("the readings are all too near a pole for a Mercator chart")
}

fn find_season(seasons: [Season], name: Str) -> Size {
  seasons.find_where(season => season.name == name)
    else fail Failure.bad_input("there's no season called \"{name}\"")
}

// The positions of the two seasons that the reversal map compares.
fn choose_pair(names: [Text], seasons: [Season]) -> (Size, Size) {
  // A season that was compared with itself would look steady everywhere.
  claim if succeeds { result.0 != result.1 }

  known = seasons.map(season => "\"{season.name}\"").join(", ")
  if seasons.size < 2 {
    fail Failure.bad_input("two seasons are needed, and there's only {known}")
  }

  match names.map(name => unicode.trim(name)) {
    [] if seasons.size == 2 => (0, 1)
    [first, second] if first != second =>
      (find_season(seasons, first), find_season(seasons, second))
    else => fail Failure.bad_input("give --compare twice, to choose two of {known}")
  }
}

// `compared` has the positions of the reversal map's two seasons.
data Inputs { seasons: List<Season>, compared: (Size, Size), plan: Plan, fleet: List<Voyage> }

// All bad input is refused here, before anything is saved.
fn read_inputs(options: Options) -> Inputs {
  refuse_second_files()
  seasons = read_seasons(options.readings)
  compared = choose_pair(options.compare, seasons)
  plan = Plan {
    area: choose_view(options, seasons),
    coast: if options.coast is some(file) { read_coast(file) } else { [] },
    resolution: options.size,
    reach: options.reach,
    calm: options.calm,
    seed: options.seed,
  }

  fleet: List<Voyage> = if options.voyages is some(file) {
    read_voyages(file, plan.coast)
  } else {
    []
  }

  Inputs { seasons, compared, plan, fleet }
}

fn is_input(options: Options, path: Path) -> Bool {
  claim if succeeds and not result {
    io.is_same_file(path, options.readings.path()) returned false
      and if options.coast is some(file) { io.is_same_file(path, file.path()) returned false }
      and if options.voyages is some(file) { io.is_same_file(path, file.path()) returned false }
  }

  io.is_same_file(path, options.readings.path())
    or (options.coast is some(file) and io.is_same_file(path, file.path()))
    or (options.voyages is some(file) and io.is_same_file(path, file.path()))
}

// The maps are still wanted if nobody reads these lines, as after `| head -1`.
fn print_line(line: Str) {
  io.write_stdout("{line}\n") catch e {
    if e.reason is not :closed { fail Failure.write_failed("{e.unquoted()}") }
  }
}

fn save(options: Options, name: Str, plate: Plate) {
  claim before io.save(target, _, _) { last is_input(path: target) returned false }
  claim if succeeds { io.save returned _ }
  claim if fails { fails :write_failed(_) }

  path: Path = "{options.out.path()}/{name}"
  {
    if is_input(options, path) {
      fail Failure.write_failed("saving {name} would replace an input")
    }

    io.make_folders(options.out.path())
    io.save(path, plate.svg)
  } catch io.Error(e) {
    fail Failure.write_failed("{e.unquoted()}")
  }

  print_line("{name}: {plate.summary}")
}

fn save_maps(
  options: Options,
  maps: Atlas,
  seasons: [Season],
  compared: (Size, Size),
  trips_by_season: [List<Trip>],
) {
  // A study is large, so only the two that are compared are kept.
  var first: Study? = none, second: Study? = none
  for at, season in seasons {
    study = maps.study(season)
    plate = maps.season_map(study, trips_by_season[at])
    save(options, file_names.season(at + 1, season.name), plate)
    if at == compared.0 { first = study } else if at == compared.1 { second = study }
  }

  (some(pale), some(dark)) = (first, second) else panic("two of the seasons are compared")
  save(options, file_names.reversal, maps.reversal_map(pale, dark))
}

fn warn_left_out(harbor: Harbor) {
  place = "{harbor.place.lon},{harbor.place.lat}"
  message = "no room for the name of \"{harbor.name}\", the harbor at {place}"
  Log.line("monsoon: {system.unquoted_line(message)}")
}

fn run(options: Options) {
  claim before Atlas.new(plan, _) {
    plan.reach == options.reach
      and plan.calm == options.calm
      and plan.resolution == options.size
      and plan.seed == options.seed
      and (options.view is none or options.view == plan.area)
  }

  claim before sailing.trips(_, _, reach, calm) { reach == options.reach and calm == options.calm }

  // Readings are set aside only under --nearby, and never from a voyage.
  claim before Atlas.new(plan, given) {
    last read_seasons returned whole
      and identical(
        given,
        if options.nearby { nearby.keep(whole, plan.area, plan.reach) } else { whole },
      )
  }

  claim before sailing.trips(_, sailed, _, _) {
    last read_seasons returned whole and any season in whole { identical(season, sailed) }
  }

  // Each season that's mapped is one of those that the scale was chosen for.
  claim before Atlas.study(used, studied) {
    every reading in studied.readings { used.has_room_for(reading.wind) }
  }

  claim if fails :bad_input(_) { save never called }
  claim if succeeds { save never failed }
  claim if succeeds { save(name: "reversal.svg") returned _ }

  // If nobody is reading, any other print ends the program silently, with maps still to save.
  claim never uses Console except [io.write_stdout]

  Inputs { seasons, compared, plan, fleet } = read_inputs(options)

  // A voyage may leave the view, so it's sailed on all the readings, even with --nearby.
  trips = seasons.map(season => sailing.trips(fleet, season, options.reach, options.calm))
  shown = if options.nearby { nearby.keep(seasons, plan.area, plan.reach) } else { seasons }
  maps = Atlas(plan, shown)
  for harbor in maps.harbors.left_out { warn_left_out(harbor) }
  save_maps(options, maps, shown, compared, trips)
  for line in logbook.lines(fleet, shown, trips) { print_line(line) }
}

fn report(exit_code: u8, message: Str) -> u8 {
  io.report(exit_code, "monsoon: {system.unquoted_line(message)}")
}

fn main() -> u8 {
  options = cli.read<Options>("monsoon") catch e { return cli.report(e) }
  run(options) catch failure {
    return match failure {
      :bad_input(message) => report(2, message)
      :write_failed(message) => report(3, message)
    }
  }

  0
}
