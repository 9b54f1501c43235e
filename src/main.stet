import cli
import io
import ./habits { Bed, Habit, Habits, Layer, Rest, Wall }
import ./keeper { Keeper, as_seen, lineup_with, name_from, rivals }
import ./notebook/closing_page
import ./notebook/film { Film, nights_filmed }
import ./notebook/night_page
import ./printout
import ./season { Season }
import ./stills { Stride }
import ./weather { NightNumber }

// The one way to remove a file is `remove_still`, which takes only a still's name.
claim never uses files except [
  files.read,
  io.File.add,
  io.lock,
  io.make_folders,
  io.open_to_write,
  io.save,
  io.save_with,
  stills.remove_still,
]

const default_folder = "notebook"

// Rival ice keepers freeze desert pools, and steal each other's methods.
data Options {
  folder: cli.File?,        // where to save the notebook, or else in ./notebook
  nights: NightNumber = 4,  // how many nights to play
  seed: Int = 1,            // chooses the weather
  stride: Stride = 15,      // save every Nth frame as a picture of its own
  keeper: Name?,            // enter a keeper of your own
  layer: Layer?,            // how deep your keeper pours in each round, or else 3
  rest: Rest?,              // how long your keeper rests between rounds, or else 60
  wall: Wall?,              // how tall your keeper's wall is, or else 3
  bed: Bed?,                // what lines your keeper's pool, or else clay
  kept: Habit?,             // a habit that your keeper keeps, unless they have no other to change
}
  where keeper is not none
      or (layer is none and rest is none and wall is none and bed is none and kept is none),
    "--layer, --rest, --wall, --bed and --keep need a --keeper"

Options is cli.Cli {
  folder as "FOLDER",
  nights as "-n --nights N",
  seed as "--seed N",
  stride as "--every N",
  keeper as "--keeper NAME",
  layer as "--layer MM",
  rest as "--rest MINUTES",
  wall as "--wall METRES",
  bed as "--bed",
  kept as "--keep HABIT"
}

type Name = Text where is_name(it), "needs a name that can be printed"

fn is_name(text: Str) -> Bool {
  not as_seen(text).is_empty() and not text.char_list().any(letter => letter.is_unsafe_to_print())
}

fn Options.lineup(self) -> List<Keeper> {
  name = @keeper else return rivals
  habits = Habits {
    layer: @layer else 3,
    rest: @rest else 60,
    wall: @wall else 3,
    bed: @bed else :clay,
  }

  lineup_with(Keeper { name: name_from(name), habits, kept: @kept })
}

// Only one night's pools are in memory at a time, so a season can be as long as the disk allows.
fn run(options: Options) {
  // No file is saved or removed until the lock has been taken.
  claim before io.save(_, _, _) { io.lock returned _ }
  claim before io.save_with(_, _, _) { io.lock returned _ }
  claim before io.File.add(_, _) { io.lock returned _ }
  claim before io.remove(_, _) { io.lock returned _ }

  folder: Path = options.folder?.path() else default_folder
  io.make_folders(folder)

  // Runs that share a folder take turns, or it would end up with pages from both seasons.
  _lock = io.lock("{folder}/")
  album = stills.make_room(folder)
  var season = Season.new(options.seed, options.lineup())
  io.save_with("{folder}/film.svg", write => {
    var film = Film.start(options.nights, write)
    for _ in 0..options.nights {
      page = season.play_night()
      Console.print(printout.of_night(page))
      reel = night_page.shoot(page)
      film.add_night(reel, write)
      album.save_night(page.number, reel, options.stride)
    }

    Console.print(printout.of_result(season.tallies))
    reel = closing_page.shoot(season.tallies)
    album.save_closing_page(options.nights, reel, options.stride)
    film.finish(reel, write)
  })

  filmed = nights_filmed(options.nights)
  what = if filmed < options.nights { " the last {filmed} nights" } else { "" }
  as_typed = options.folder?.text() else default_folder  // A Path would print a/./b as a/b.
  Console.print("Open {as_typed}/film.svg in a browser to watch{what}.")
}

fn main() -> u8 {
  options = cli.read<Options>("ice-before-sunrise") catch e { return cli.report(e) }
  run(options) catch e { return io.report(1, "ice-before-sunrise: {e}") }

  0
}
