// The command. Only this module reads or writes files.
import cli
import io
import system
import ./atlas { Atlas, Plan, Plate }
import ./blend
import ./coast
import ./readings { Season }
import ./view { View }

// Paints each season's winds as flowing strokes.
data Options {
  readings: cli.File,            // a CSV file with the columns season, lat, lon, from and knots
  out: cli.File,                 // the folder to save the maps in
  coast: cli.File?,              // a GeoJSON file of land, shores and named harbors
  view: View?,                   // the maps' edges in degrees, which otherwise fit the readings
  reach: blend.ReachKm = 600.0,  // leave blank what's farther than this from every reading
  size: view.Resolution = 1500,  // pixels along a map's longer side
  seed: Int = 1,                 // chooses the noise that's smeared
}

Options is cli.Cli {
  readings as "READINGS"
  out as "-o --out FOLDER"
  view as "--view W,S,E,N"
  reach as "--reach KM"
}

// Each holds the message for the user.
type Failure = bad_input(Text) | write_failed(Text)

fn read_text(file: cli.File) -> Text {
  io.read_text(file.path()) catch e { fail Failure.bad_input("{e.unquoted()}") }
}

fn read_seasons(file: cli.File) -> List<Season> {
  text = read_text(file)
  seasons = readings.parse(text) catch e { fail Failure.bad_input("{file.text()}: {e}") }
  if seasons.is_empty() {
    fail Failure.bad_input("{file.text()}: there are no readings")
  }

  seasons
}

fn read_coast(file: cli.File) -> List<coast.Feature> {
  text = read_text(file)
  coast.parse(text) catch e { fail Failure.bad_input("{file.text()}: {e}") }
}

fn choose_view(options: Options, seasons: [Season]) -> View {
  places = seasons.flat_map(season => season.readings.map(reading => reading.place))
  options.view
    else view.around(places, options.reach / 2.0)
    else fail Failure.bad_input("the readings are all too near a pole for a Mercator chart")
}

fn is_input(options: Options, path: Path) -> Bool {
  io.is_same_file(path, options.readings.path())
    or (options.coast is some(file) and io.is_same_file(path, file.path()))
}

fn save(options: Options, name: Str, plate: Plate) {
  path: Path = "{options.out.path()}/{name}"
  {
    if is_input(options, path) {
      fail Failure.write_failed("saving {name} would replace an input")
    }

    io.make_folders(options.out.path())
    io.save(path, plate.svg)
  } catch io.Error(e) {
    fail Failure.write_failed("{e.unquoted()}")
  }

  Console.print("{name}: {plate.summary}")
}

fn run(options: Options) {
  seasons = read_seasons(options.readings)
  plan = Plan {
    area: choose_view(options, seasons),
    coast: if options.coast is some(file) { read_coast(file) } else { [] },
    resolution: options.size,
    reach: options.reach,
    seed: options.seed,
  }

  maps = Atlas(plan, seasons)
  for index, season in seasons {
    save(options, atlas.season_file(index + 1, season.name), maps.season_map(maps.study(season)))
  }
}

fn report(exit_code: u8, message: Str) -> u8 {
  io.report(exit_code, "monsoon: {system.unquoted_line(message)}")
}

fn main() -> u8 {
  options = cli.read<Options>("monsoon") catch e { return cli.report(e) }
  run(options) catch failure {
    return match failure {
      :bad_input(message) => report(2, message)
      :write_failed(message) => report(3, message)
    }
  }

  0
}
