import cli
import io
import markup
import ./habits { Bed, Habit, Habits, Layer, Rest, Wall }
import ./keeper { Keeper, as_seen, lineup_with, name_from, rivals }
import ./notebook/closing_page
import ./notebook/film
import ./notebook/night_page
import ./notebook/reel { projector }
import ./notebook/svg_file
import ./notebook/timeline { night_frames }
import ./printout
import ./season { Season }
import ./stills { Stride }
import ./weather { NightNumber }

// The one way to remove a file is `remove_still`, which takes only a still's name.
claim never uses files except [
  files.read,
  io.File.add,
  io.lock,
  io.make_folders,
  io.open_to_write,
  io.save,
  io.save_with,
  stills.remove_still,
]

// Rival ice keepers freeze desert pools, and steal each other's methods.
data Options {
  folder: cli.File?,        // where to save the notebook, or else in ./notebook
  nights: NightNumber = 4,  // how many nights to play
  seed: Int = 1,            // chooses the weather
  stride: Stride = 15,      // save every Nth frame as a picture of its own
  keeper: Name?,            // enter a keeper of your own
  layer: Layer?,            // how deep your keeper pours in each round, or else 3
  rest: Rest?,              // how long your keeper rests between rounds, or else 60
  wall: Wall?,              // how tall your keeper's wall is, or else 3
  bed: Bed?,                // what lines your keeper's pool, or else clay
  kept: Habit?,             // a habit that your keeper keeps, unless they have no other to change
}
  where keeper is not none
      or (layer is none and rest is none and wall is none and bed is none and kept is none),
    "--layer, --rest, --wall, --bed and --keep need a --keeper"

Options is cli.Cli {
  folder as "FOLDER",
  nights as "-n --nights N",
  seed as "--seed N",
  stride as "--every N",
  keeper as "--keeper NAME",
  layer as "--layer MM",
  rest as "--rest MINUTES",
  wall as "--wall METRES",
  bed as "--bed",
  kept as "--keep HABIT"
}

type Name = Text where is_name(it), "needs a name that can be printed"

fn is_name(text: Str) -> Bool {
  not as_seen(text).is_empty() and not text.char_list().any(letter => letter.is_unsafe_to_print())
}

fn Options.lineup(self) -> List<Keeper> {
  name = @keeper else return rivals
  habits = Habits {
    layer: @layer else 3,
    rest: @rest else 60,
    wall: @wall else 3,
    bed: @bed else :clay,
  }

  lineup_with(Keeper { name: name_from(name), habits, kept: @kept })
}

// Only one night's pools are in memory at a time, so a season can be as long as the disk allows.
fn run(options: Options) {
  // No file is saved or removed until the lock has been taken.
  claim before io.save(_, _, _) { io.lock returned _ }
  claim before io.save_with(_, _, _) { io.lock returned _ }
  claim before io.File.add(_, _) { io.lock returned _ }
  claim before io.remove(_, _) { io.lock returned _ }

  folder: Path = options.folder?.path() else "notebook"
  io.make_folders(folder)

  // Runs that share a folder take turns, or it would end up with pages from both seasons.
  _lock = io.lock("{folder}/")
  album = stills.make_room(folder)
  var season = Season.new(options.seed, options.lineup())
  filmed = min(options.nights, film.most_nights)
  left_out = options.nights - filmed
  io.save_with("{folder}/film.svg", add => {
    add(svg_file.opening())
    var poster: Html = ""
    for nights_before in 0..options.nights {
      page = season.play_night()
      Console.print(printout.of_night(page))
      reel = night_page.shoot(page)
      if nights_before == left_out { poster = reel.still(night_frames - 1) }
      if nights_before >= left_out { add(reel.playing(nights_before - left_out)) }

      album.save_night(page.number, reel, options.stride)
    }

    Console.print(printout.of_result(season.tallies))
    reel = closing_page.shoot(season.tallies)
    album.save_closing_page(options.nights, reel, options.stride)
    add(reel.playing(filmed))
    add(projector(filmed, poster))
    add(svg_file.end_tag)
  })

  what = if left_out > 0 { " the last {filmed} nights" } else { "" }
  Console.print(
    "Open {options.folder?.text() else "notebook"}/film.svg in a browser to watch{what}."
  )
}

fn main() -> u8 {
  options = cli.read<Options>("ice-before-sunrise") catch e { return cli.report(e) }
  run(options) catch e { return io.report(1, "ice-before-sunrise: {e}") }

  0
}
