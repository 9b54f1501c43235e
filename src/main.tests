// These tests run the real main on a simulated machine.
import server/scenarios { run_command }

fn with_tool(scene: fn()) { scenarios.run(main, autostart: false, scene) }

test "each night is printed" with scenarios {
  with_tool(() => {
    ran = run_command("--nights 2")
    expect ran.exit_code == 0
    expect ran.stdout.lines().filter(line => line.starts_with("Night")).join("; ")
      == "Night 1: clear and still; Night 2: cloudy"
  })
}

test "a season needs a night" with scenarios {
  with_tool(() => { expect run_command("--nights 0").exit_code == 2 })
}
