// These tests run the real main on a simulated machine.
import server/scenarios { check_concurrent, read_file, run_command, write_file }
import ./notebook/pen { point }
import ./notebook/reading

fn with_tool(scene: fn()) { scenarios.run(main, autostart: false, scene) }

// The keepers that these two options enter, with no others given.
fn lineup_for(name: Str, kept: Habit? = none) -> List<Keeper> {
  Options {
    folder: none,
    keeper: name,
    layer: none,
    rest: none,
    wall: none,
    bed: none,
    kept,
  }.lineup()
}

// The printout

test "each night is printed" with scenarios {
  with_tool(() => {
    ran = run_command("--nights 2")
    expect ran.exit_code == 0
    expect ran.stdout.lines().filter(line => line.starts_with("Night")).join("; ")
      == "Night 1: clear and still; Night 2: cloudy"
  })
}

test "the seed chooses the season that's printed, and is 1 unless it's given" with scenarios {
  (option, seed) = each(("", 1), ("--seed 7", 7), ("--seed=-9223372036854775808", Int.min_value()))
  var season = Season.new(seed, rivals), other = Season.new(2, rivals)
  first = printout.of_night(season.play_night())
  expect first != printout.of_night(other.play_night())
  with_tool(() => {
    expect run_command("-n 1 --every 270 {option}").stdout
      == "{first}\n{printout.of_result(season.tallies)}\nOpen notebook/film.svg in a browser to watch.\n"
  })
}

test "a season needs a night" with scenarios {
  with_tool(() => { expect run_command("--nights 0").exit_code == 2 })
}

test "the last line gives the folder just as it was typed" with scenarios {
  with_tool(() => {
    expect run_command("a/./b -n 1 --every 270").stdout
      .ends_with("Open a/./b/film.svg in a browser to watch.\n")
  })
}

// Entering a keeper

test "the user's keeper takes the last pool" with scenarios {
  with_tool(() => {
    printed = run_command("-n 1 --keeper Ada --layer 2 --rest 30 --wall 4 --bed straw").stdout
    expect printed.contains(" kg) Ada: 2 mm layers, 30 min rests, 4 m wall, straw bed")
    expect printed.contains("Ada's straw bed.") and not printed.contains("Golnar")
  })
}

test "a keeper that can't be is refused, with the option that's at fault" with scenarios {
  (arguments, option) = each(
    ("--wall 3", "--keeper"),
    ("--keeper Ada --wall 7", "--wall"),
    ("--keeper A --layer 0", "--layer"),
    ("--keeper A --rest 871", "--rest"),
    ("--keeper A --bed mud", "--bed"),
    ("--keeper=", "--keeper"),
    ("--keeper ' \u{200b}'", "--keeper"),
  )
  with_tool(() => {
    ran = run_command(arguments)
    expect ran.exit_code == 2 and ran.stdout == "" and ran.stderr.contains(option)
  })
}

test "--keep needs a keeper, and one of the four habits" with scenarios {
  (arguments, reason) = each(
    ("--keep wall", "--keep need a --keeper"),
    ("--keeper Ada --keep roof", "--keep "),
    ("--keeper Ada --keep=", "--keep "),
  )
  with_tool(() => {
    ran = run_command(arguments)
    expect ran.exit_code == 2 and ran.stdout == "" and ran.stderr.contains(reason)
  })
}

test "--keep reaches just the user's keeper, though the habit's own option isn't given" {
  kept = each(Habit.all)
  expect lineup_for("Kaveh", kept).map(keeper => keeper.kept) == [none, none, kept, none]
}

// Keepers' names

test "a keeper with a rival's name takes that rival's pool" with scenarios {
  with_tool(() => {
    printed = run_command("-n 1 --keeper Bahram").stdout
    expect printed.lines()[1].ends_with("Bahram: 3 mm layers, 60 min rests, 3 m wall, clay bed")
    expect printed.contains("Golnar")
  })
}

test "a rival's name that's pasted with a no-break space takes that rival's pool" with scenarios {
  with_tool(() => {
    printed = run_command("-n 1 --every 270 --keeper Shirin\u{a0}").stdout
    expect printed.lines()[3].ends_with(" Shirin: 3 mm layers, 60 min rests, 3 m wall, clay bed")
    expect printed.contains("Golnar")
  })
}

// Spaces of several widths, and marks that have none.
const spaces: List<Text> = ["", " ", "\u{a0}", "\u{2009}", "\u{202f}", "\u{3000}"]
const unseen: List<Text> = ["", "\u{ad}", "\u{200b}", "\u{200c}", "\u{2060}", "\u{feff}"]

test "a name that looks just like a rival's takes that rival's pool, and no other" {
  (pool, space, mark) = (each(0..4), each(spaces), each(unseen))
  name = rivals[pool].name
  typed = each("{space}{mark}{name}", "{name}{space}{mark}", "{name[..2]}{mark}{name[2..]}{space}")
  for at, keeper in lineup_for(typed) { expect (keeper == rivals[at]) == (at != pool) }
}

test "a name keeps the marks that its spelling needs" {
  name = each("علی\u{200c}رضا", "葛\u{e0100}", "Zoe\u{308}", "Shirin II")
  expect lineup_for(name).map(keeper => keeper.name) == ["Bahram", "Shirin", "Kaveh", name]
}

test "a name with nothing to see is refused" {
  expect not is_name("{each(unseen)}{each(spaces)}{each(unseen)}")
}

expect is_name("شیرین") and not is_name("two\nlines")

// The saved files

test "the film and a page for each dawn are saved" with scenarios {
  with_tool(() => {
    expect run_command("out -n 2").stdout.ends_with("Open out/film.svg in a browser to watch.\n")
    saved = read_file("out/film.svg") else panic("no film")
    expect saved.starts_with("<svg ") and saved.ends_with("</svg>\n")
    expect saved.contains("begin='0s;film.end' dur='69000ms'")
    expect read_file("out/dawn-2.svg") is some(page) and page.contains("Night 2: cloudy")
  })
}

test "the film has the last ten nights at most, and every night is printed and saved"
    with scenarios {
  set_time_limit(120s)
  nights = each(1, 10, 11, 13)
  with_tool(() => {
    printed = run_command("out -n {nights} --every 270").stdout
    saved = read_file("out/film.svg") else panic("no film")
    for night in 1..=nights {
      heading = "Night {night}: "
      expect saved.contains(heading) == (nights - night < 10)
      expect printed.contains(heading)
      for name in ["dawn-{night}.svg", "frames/frame-{night.zero_pad(2)}-000.svg"] {
        expect read_file("out/{name}") is some(still) and still.contains(heading)
      }
    }

    expect saved.contains("The season: {nights} night")
    expect printed.ends_with(if nights > 10 { "watch the last 10 nights.\n" } else { "watch.\n" })
  })
}

test "every Nth frame of each page is saved, for as long as the film runs" with scenarios {
  (nights, stride) = (each(1, 2), each(50, 149, 1000))
  with_tool(() => {
    expect run_command("out -n {nights} --every {stride}").exit_code == 0
    length = nights * 270 + 150
    expect read_file("out/film.svg") is some(saved)
      and saved.contains("film.end' dur='{length}00ms'")
    for at in 0..length + 270 {
      (page, frame) = (at / 270 + 1, at % 270)
      still = read_file("out/frames/frame-{page.zero_pad(2)}-{frame.zero_pad(3)}.svg")
      expect (still is not none) == (at < length and frame % stride == 0)
      if still is not none and page > nights { expect still == read_file("out/season.svg") }
    }

    expect read_file("out/dawn-{nights + 1}.svg") is none
  })
}

test "the closing page has the printed result, and is saved over any season.svg" with scenarios {
  with_tool(() => {
    write_file("out/season.svg", "mine")
    printed = run_command("out -n 2 --every 270").stdout
    expect printed.contains(
      "The season\n  (654 kg) Shirin: won 1 of 2\n   629 kg  Bahram: won 0 of 2\n"
    )
    page = reading.words(read_file("out/season.svg") else panic("no page"))
    expect reading.text_in(page, point(1120.0, 80.0), 320.0, 400.0)
      == "Champion Shirin 654 kg won 1 of 2 Bahram 629 kg won 0 of 2"
  })
}

test "the margin of each saved dawn has the notes that were printed for it" with scenarios {
  options = each("--seed 7 --wall 0", "--layer 1 --rest 0 --wall 6 --keep wall")
  with_tool(() => {
    printed = run_command("out -n 2 --every 270 --keeper Ada {options}").stdout.lines()
    for night in 0..2 {
      notes = List.filled_by(4, lane => {
        name = printed[10 * night + 2 * lane + 1][11..].cut(':').0
        "{name} {printed[10 * night + 2 * lane + 2].trim()}"
      })

      page = reading.words(read_file("out/dawn-{night + 1}.svg") else panic("no page"))
      expect reading.text_in(page, point(1120.0, 380.0), 320.0, 520.0) == notes.join(" ")
    }
  })
}

test "a folder that can't be made is reported" with scenarios {
  with_tool(() => {
    write_file("taken", "mine\n")
    ran = run_command("taken -n 1")
    expect ran.exit_code == 1 and ran.stderr.starts_with("ice-before-sunrise: \"taken\"")
    expect ran.stdout == "" and read_file("taken") == "mine\n"
  })
}

test "a second run replaces the first one's stills, and leaves other files alone" with scenarios {
  with_tool(() => {
    expect run_command("out -n 2 --every 100").exit_code == 0
    expect read_file("out/frames/frame-02-100.svg") is some(still) and still.contains("'04:00'")
    expect read_file("out/frames/frame-02-050.svg") is none
    write_file("out/dawn-2 framed.svg", "mine")
    write_file("out/frames/best.svg", "mine")

    expect run_command("out -n 1 --every 200").exit_code == 0
    expect read_file("out/frames/frame-01-200.svg") is not none
    for stale in ["dawn-2.svg", "frames/frame-01-100.svg", "frames/frame-02-200.svg"] {
      expect read_file("out/{stale}") is none
    }

    expect read_file("out/dawn-2 framed.svg") == "mine"
      and read_file("out/frames/best.svg") == "mine"
  })
}

test "a picture of the user's own is kept, though it's named like a still" with scenarios {
  with_tool(() => {
    write_file("pictures/dawn-2026.svg", "<svg>My own dawn</svg>")
    expect run_command("pictures -n 1 --every 270").exit_code == 0
    expect read_file("pictures/dawn-2026.svg") == "<svg>My own dawn</svg>"
  })
}

test "a page that the user has copied or written on is kept, and the untouched ones go"
    with scenarios {
  with_tool(() => {
    expect run_command("out -n 6 --every 270").exit_code == 0
    copied = read_file("out/dawn-5.svg") else panic("no page")
    changed = (read_file("out/dawn-4.svg") else panic("no page")) + "<!-- My best night. -->"
    write_file("out/dawn-2027.svg", copied)
    write_file("out/dawn-4.svg", changed)

    expect run_command("out -n 2 --every 270").exit_code == 0
    expect read_file("out/dawn-2027.svg") == copied and read_file("out/dawn-4.svg") == changed
    for night in [3, 5, 6] { expect read_file("out/dawn-{night}.svg") is none }
  })
}

test "two runs at once leave one season's notebook, and not a mix" with scenarios {
  set_time_limit(120s)
  with_tool(() => {
    check_concurrent("out -n 1 --every 270 --keeper Ada", "out -n 1 --every 270 --seed 2")
  })
}
