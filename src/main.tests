// These tests run the real main on a simulated machine.
import server/scenarios { run_command }

fn with_tool(scene: fn()) { scenarios.run(main, autostart: false, scene) }

test "each night is printed" with scenarios {
  with_tool(() => {
    ran = run_command("--nights 2")
    expect ran.exit_code == 0
    expect ran.stdout.lines().filter(line => line.starts_with("Night")).join("; ")
      == "Night 1: clear and still; Night 2: cloudy"
  })
}

test "a season needs a night" with scenarios {
  with_tool(() => { expect run_command("--nights 0").exit_code == 2 })
}

test "the user's keeper takes the last pool" with scenarios {
  with_tool(() => {
    printed = run_command("-n 1 --keeper Ada --layer 2 --rest 30 --wall 4 --bed straw").stdout
    expect printed.contains(" kg) Ada: 2 mm layers, 30 min rests, 4 m wall, straw bed")
    expect printed.contains("Ada's straw bed.") and not printed.contains("Golnar")
  })
}

test "a keeper with a rival's name takes that rival's pool" with scenarios {
  with_tool(() => {
    printed = run_command("-n 1 --keeper Bahram").stdout
    expect printed.lines()[1].ends_with("Bahram: 3 mm layers, 60 min rests, 3 m wall, clay bed")
    expect printed.contains("Golnar")
  })
}

test "a keeper that can't be is refused" with scenarios {
  arguments = each(
    "--wall 3",
    "--keeper A --wall 7",
    "--keeper A --layer 0",
    "--keeper A --rest 871",
    "--keeper A --bed mud",
    "--keeper=",
  )
  with_tool(() => {
    ran = run_command(arguments)
    expect ran.exit_code == 2 and ran.stdout == ""
  })
}

expect is_name("شیرین") and not is_name("two\nlines")
