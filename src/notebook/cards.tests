import /src/keeper { rivals }
import /src/night { Night }
import /src/weather { forecast }

test "the chart leaves no water out" {
  run = Night.play(forecast(1, 1), rivals).runs[each(0..4)]
  for pool in run.history {
    expect Place.all.sum(place => grams_in(pool, place)) == 1_500_000
  }
}

test "a card's labels give the keeper's name and habits, and the ice so far" {
  run = Night.play(forecast(1, 1), rivals).runs[0]
  var reel = Reel.new()
  draw(edit reel, 0, run)
  expect ["'Bahram'", "'15 mm flood'", "'0 kg'"].all(label => reel.still(0).text().contains(label))
  expect reel.still(weighing).text().contains("'{run.kilos} kg'")
}
