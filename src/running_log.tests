import ./keeper { rivals }
import ./weather { forecast }

fn log_of(night: Night) -> List<Text> { entries(night).map(entry => entry.words(night)) }

test "the first night's log" {
  expect log_of(Night.play(forecast(1, 1), rivals)) == [
    "18:30 First needles: Shirin. Air +6.0°C.",
    "19:00 First jar empty: Bahram.",
    "20:30 First iced right over: Golnar. Air +3.7°C.",
    "03:00 First frozen solid: Golnar.",
    "06:36 First sun on the pool: Golnar.",
  ]
}

test "keepers who get there together are all named" {
  some_twins = Night.play(forecast(1, 1), [rivals[0], rivals[1], rivals[0]])
  expect log_of(some_twins).has("19:00 First jar empty: Bahram, Bahram.")
  all_twins = Night.play(forecast(1, 1), [rivals[0], rivals[0]])
  expect log_of(all_twins).has("19:00 First jar empty: everyone.")
}
