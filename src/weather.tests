test "the first night is clear, with the air just above freezing" (seed: Int) {
  weather = forecast(seed, 1)
  expect weather.steps.all(now => now.cloud == 0.0 and now.air > 0.0)
  expect weather.steps[clock.sunrise].air < 1.5
}

test "then comes a cloudy night" (seed: Int) {
  expect forecast(seed, 2).steps.all(now => 0.5 < now.cloud <= 1.0)
}

test "the next five nights bring every kind of weather" (seed: Int) {
  kinds = [3, 4, 5, 6, 7].map(night => forecast(seed, night).kind)
  expect Kind.all.all(kind => kinds.has(kind))
}

test "a seed repeats its weather, and another seed doesn't" {
  expect forecast(7, 3) == forecast(7, 3)
  expect forecast(7, 1) != forecast(8, 1)
}

test "the sun is up only after 06:00" {
  for step, now in forecast(1, 1).steps { expect (now.sun > 0.0) == (step > clock.sunrise) }
}
