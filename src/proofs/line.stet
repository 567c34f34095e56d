// Facts about how a line's steps add up.
part of line

pub proof fn later_beats_are_never_earlier(
  line: Line,
  fewer: Int,
  more: Int,
  first: Int,
  second: Int,
) {
  require 0 <= fewer <= more
  claim if line.completes(fewer, first) and line.completes(more, second) { first <= second }

  if second < first { steps_only_grow(line.runs, second, first - 1) }
}

proof fn steps_only_grow(runs: [Run], earlier: Int, later: Int) {
  require earlier <= later
  claim steps_by(runs, earlier) <= steps_by(runs, later)
}

proof fn steps_during_run(line: Line, index: Int, at: Int) {
  require 0 <= index < line.runs.size
  require line.runs[index].span.from <= at <= line.runs[index].span.to
  claim steps_by(line.runs, at)
    == line.runs[index].steps_before.value()
      + line.runs[index].speed.value() * (at - line.runs[index].span.from)

  prove steps_by(line.runs[..index], at) == steps_in(line.runs[..index])
  prove steps_by(line.runs[index + 1..], at) == 0
}

// The line's count of beats agrees with any other that goes a millisecond at a time.
pub proof fn Line.agrees_with_count(self, speeds: [Int], scale: Int, beats: Int) {
  require scale > 0, @has_speeds(speeds, scale)
  claim @has_beaten(beats, @start + speeds.size) == (speeds.sum() >= beats * scale)

  counts_are_in_proportion(self, speeds, scale)
}

proof fn counts_are_in_proportion(line: Line, speeds: [Int], scale: Int) {
  require scale > 0, line.has_speeds(speeds, scale)
  claim steps_by(line.runs, line.start + speeds.size) * scale
    == speeds.sum() * line.steps_per_beat.value()

  speed = speeds.last() else return
  at = line.start + speeds.size - 1
  counts_are_in_proportion(line, speeds[..speeds.size - 1], scale)
  if line.runs.find_where(run => run.span.has(at)) is some(index) {
    run = line.runs[index]
    steps_during_run(line, index, at)
    steps_during_run(line, index, at + 1)
    prove steps_by(line.runs, at + 1) == steps_by(line.runs, at) + run.speed.value()
    prove line.moves_at(run.takt, at)
    same_proportion(run.speed.value(), line.steps_per_beat.value(), speed, scale, run.takt.units)
  } else {
    prove steps_by(line.runs, at + 1) == steps_by(line.runs, at)
    prove speed == 0
  }
}

proof fn same_proportion(speed: Int, scale: Int, other_speed: Int, other_scale: Int, takt: Int) {
  require takt > 0, speed * takt == scale * 1000, other_speed * takt == other_scale * 1000
  claim speed * other_scale == other_speed * scale
}

pub proof fn Line.moves_at_some_takt(self, at: Int) {
  claim @is_moving(at) == any takt: Takt { @moves_at(takt, at) }

  if @runs.first_where(run => run.span.has(at)) is some(run) { prove @moves_at(run.takt, at) }
}
