import /src/habits { Habits }
import /src/keeper { Keeper, rivals }
import /src/weather { forecast }
import ./pool_checks { check_needles, check_sunlit_rows }

test "blue needles are drawn in just the cells that hold ice" {
  run = Night.play(forecast(1, each(1, 2)), rivals).runs[1]
  var reel = Reel.new(), rng = random.new(1)
  draw_ice(edit reel, edit rng, 1, run)
  for frame in 0..=weighing by 5 {
    check_needles(reel.still(frame).xml(), 1, run.history[frame])
  }
}

test "behind any wall, each frame has sunlight on just the rows that the sun has just warmed" {
  habits = Habits { ..rivals[0].habits, wall: each(0..=6) }
  night = Night.play(forecast(1, each(1, 2)), [Keeper { name: "Someone", habits }])
  var reel = Reel.new()
  draw_sunlight(edit reel, 0, habits.wall, night.weather)
  for frame in 0..night_frames {
    check_sunlit_rows(reel.still(frame).xml(), 0, night.runs[0], frame)
  }
}
