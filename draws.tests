import ./fixtures { at, day, start, watch }
import ./simulator { Simulator, family_taps }

fn draws_in(readings: [Reading]) -> List<Span> { watch(readings).filter_map(update => update.draw) }

test "each tap is found once, at about the time that it ran" {
  var home = Simulator { seconds_per_reading: each(30, 60, 300) }
  draws = draws_in(home.run(3 * day))
  expect draws.size == 9
  for i, draw in draws {
    tap = family_taps[i % 3]
    opened = start + i / 3 * day + tap.from
    expect opened - 60 <= draw.start <= opened + 120
    expect draw.end <= opened + tap.minutes * 60 + 600
  }
}

test "standing, reheating and noise aren't draws" {
  var home = Simulator { taps: [], watts_per_kelvin: each(1.5, 6.0) }
  expect draws_in(home.run(3 * day)).is_empty()
}

test "a draw is found from readings that are a second apart" {
  readings = List.filled_by(900, i => at(i, bottom: 60_000 - (i - 100).clamp(0, 200) * 20))
  expect draws_in(readings) == [Span { start: start + 100, end: start + 268 }]
}

test "a short pause doesn't split a draw, and a long one does" {
  opening = [at(0), at(60, bottom: 58_000)]
  closing = [at(420, bottom: 56_000), at(720, bottom: 56_000)]
  expect draws_in(opening + [at(359, bottom: 58_000)] + closing).size == 1
  expect draws_in(opening + [at(360, bottom: 58_000)] + closing).size == 2
}

test "a gap ends a draw, and a fall across it isn't one" {
  readings = [at(0), at(60, bottom: 50_000), at(1021, bottom: 20_000), at(1500, bottom: 20_000)]
  expect draws_in(readings) == [Span { start, end: start + 60 }]
}
