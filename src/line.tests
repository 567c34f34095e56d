// Each run is a start and an end in seconds, and a takt.
fn line_of(runs: [(Int, Int, Takt)]) -> Line {
  var line = Line.new(0, runs.map(run => run.2))
  for (from, to, takt) in runs { line.run(Span { from: from * 1000, to: to * 1000 }, takt) }
  line
}

test "a fractional takt doesn't drift" {
  line = line_of([(0, 100_000_000, 57.446809)])
  expect line.time_after(0) == 0
  expect line.time_after(1) == 57_447
  expect line.time_after(1_000_000) == 57_446_809_000
}

test "an interrupted beat resumes where it stopped" {
  line = line_of([(0, 100, 60), (1000, 1010, 60), (2000, 2100, 60)])
  expect line.time_after(1) == 60_000
  expect line.time_after(2) == 2_010_000
  expect line.time_after(3) == 2_070_000
  expect line.time_after(4) is none
}

test "a beat that ends as a break begins is complete before the break" {
  expect line_of([(0, 120, 60), (1000, 2000, 60)]).time_after(2) == 120_000
  expect line_of([(0, 120, 60)]).time_after(2) == 120_000
}

test "a beat that's half done needs half of the next shift's takt" {
  expect line_of([(0, 30, 60), (30, 200, 90)]).time_after(1) == 75_000
}

test "thirds of a beat at three takts add up to exactly one" {
  expect line_of([(0, 1, 3), (10, 12, 6), (20, 27, 21), (1000, 2000, 3)]).time_after(1) == 27_000
}

test "a week of unrelated takts is still exact" {
  takts = List.filled_by(21, shift => Takt(Seconds.units(60_000_001 + shift)))
  var line = Line.new(0, takts)

  // A takt's microseconds, taken as milliseconds, are the time for a thousand beats.
  for shift, takt in takts {
    line.run(Span { from: shift * 100_000_000, to: shift * 100_000_000 + takt.units }, takt)
  }

  expect line.time_after(20_000) == 1_960_000_020
  expect line.time_after(21_001) is none
}
