import ./keeper { rivals }
import ./samples { night_too_warm_for_ice }
import ./weather { forecast }

fn winners(night: Night) -> List<Int> { [0, 1, 2, 3].filter(at => night.has_won(at)) }

test "the thin pourer wins the first night" {
  night = Night.play(forecast(1, 1), rivals)
  expect winners(night) == [1]
  expect night.leftmost_winner() == 1
}

test "changing pools changes no harvest" {
  forward = Night.play(forecast(1, 1), rivals).runs.map(run => run.kilos)
  backward = Night.play(forecast(1, 1), rivals.reversed()).runs.map(run => run.kilos)
  expect backward == forward.reversed()
}

test "a tie has two winners, and the leftmost is copied" {
  night = Night.play(forecast(1, 1), [rivals[0], rivals[1], rivals[2], rivals[1]])
  expect winners(night) == [1, 3]
  expect night.leftmost_winner() == 1
}

test "nobody wins a night too warm for ice" {
  night = night_too_warm_for_ice()
  expect winners(night) == []
  expect night.leftmost_winner() is none
}
