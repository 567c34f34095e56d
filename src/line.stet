// How far the line has moved at any time.
//
// Progress is counted in steps, which are so small that every takt covers a whole number of them in
// a millisecond. So nothing is rounded when a beat is carried over a break or into another takt. A
// few unrelated takts make the counts too large for an Int.

part proofs/line

import big { Nat }
import ./spans { Instant, Span }

pub type Seconds = Decimal(6)
pub type Takt = Seconds where it > 0

// The claims about arrivals take a takt's units for microseconds, as the code does.
claim Seconds(1).units == 1_000_000

// A stretch of time in which the line moves without a pause, at `speed` steps a millisecond.
type Run { span: Span, takt: Takt, speed: Nat, steps_before: Nat }

pub type Line {
  pub readonly start: Instant,
  steps_per_beat: Nat,
  runs: List<Run>,
  total_steps: Nat,
}
  // In one takt, which is in microseconds, the line moves by exactly one beat.
  claim @steps_per_beat.value() > 0
  claim every run in @runs {
    run.speed.value() * run.takt.units == @steps_per_beat.value() * 1000
  }
  claim every run in @runs { @start <= run.span.from }
  claim every later in 0..@runs.size {
    every earlier in 0..later { @runs[earlier].span.to <= @runs[later].span.from }
  }
  claim every index, run in @runs { run.steps_before.value() == steps_in(@runs[..index]) }
  claim @total_steps.value() == steps_in(@runs)

spec fn steps_in(runs: [Run]) -> Int {
  runs.sum(run => run.speed.value() * (run.span.to - run.span.from))
}

spec fn steps_by(runs: [Run], at: Int) -> Int {
  runs.sum(run => run.speed.value() * run.span.overlap(run.span.from, at))
}

// Whether the line has completed this many beats by the time `at`.
pub spec fn Line.has_beaten(self, beats: Int, at: Int) -> Bool {
  steps_by(@runs, at) >= beats * @steps_per_beat.value()
}

// Whether the line moves in the millisecond that begins at `at`.
pub spec fn Line.is_moving(self, at: Int) -> Bool {
  any run in @runs { run.span.has(at) }
}

// The same, at this takt.
pub spec fn Line.moves_at(self, takt: Takt, at: Int) -> Bool {
  any run in @runs { run.span.has(at) and run.takt == takt }
}

// Whether `at` is the first millisecond by which the line has completed this many beats.
pub spec fn Line.completes(self, beats: Int, at: Int) -> Bool {
  if beats == 0 { return at == @start }
  @has_beaten(beats, at) and not @has_beaten(beats, at - 1) and @is_moving(at - 1)
}

// Whether `speeds` says how far the line moves in each millisecond from its start, if a beat has
// `scale` parts.
pub spec fn Line.has_speeds(self, speeds: [Int], scale: Int) -> Bool {
  every ms, speed in speeds {
    (@is_moving(@start + ms) or speed == 0) and every takt: Takt {
      if @moves_at(takt, @start + ms) { speed * takt.units == scale * 1000 }
    }
  }
}

// Returns a line that hasn't moved yet, and can run at any of these takts.
pub fn Line.new(start: Instant, takts: [Takt]) -> Line {
  claim result.start == start
  claim every at: Int { not result.is_moving(at) }

  var steps_per_beat = Nat.from_u64(1)
  for micros in Set.of(takts.map(takt => takt.units)) {
    steps_per_beat = steps_per_beat.mul(nat(micros))
  }

  Line { start, steps_per_beat, runs: [], total_steps: Nat.zero() }
}

// Lets the line move throughout `span`, which comes after all of its earlier runs.
pub fn Line.run(edit self, span: Span, takt: Takt) {
  require span.from >= (@runs.last()?.span.to else @start)
  claim every at: Int { @is_moving(at) == ((old self).is_moving(at) or span.has(at)) }
  claim @start == old @start
  claim every other: Takt {
    every at: Int {
      @moves_at(other, at) == ((old self).moves_at(other, at) or (other == takt and span.has(at)))
    }
  }

  division = @steps_per_beat.mul(nat(1000)).div_rem(nat(takt.units)) else panic("a takt isn't 0")
  if not division.remainder.is_zero() { panic("the line wasn't made for this takt") }

  speed = division.quotient
  total_steps = @total_steps.add(speed.mul(nat(span.to - span.from)))
  @runs.push(Run { span, takt, speed, steps_before: @total_steps })
  @total_steps = total_steps
}

// Returns the first millisecond by which the line has completed this many beats, or none if its
// runs are too short. A beat that ends just as a break begins is complete before the break.
pub fn Line.time_after(self, beats: Int) -> Instant? {
  require beats >= 0
  claim if result is some(at) { @completes(beats, at) }
  claim if result is none {
    every at: Int { not @has_beaten(beats, at) }
  }

  if beats == 0 { return @start }

  goal = @steps_per_beat.mul(nat(beats))
  if @total_steps.compare(goal) < 0 { return none }

  index = @runs.partition_point(run => run.steps_before.compare(goal) < 0) - 1
  run = @runs[index]
  steps_left = goal.checked_sub(run.steps_before) else panic("the run starts short of the goal")
  ms = ms_to_cover(steps_left, run.speed)

  prove steps_in(@runs[..index + 1]) >= goal.value()
  prove run.speed.value() * (run.span.to - run.span.from) >= steps_left.value() > 0

  // So the goal is reached within this run.
  prove 1 <= ms <= run.span.to - run.span.from
  proof steps_during_run(self, index, run.span.from + ms)
  proof steps_during_run(self, index, run.span.from + ms - 1)
  run.span.from + ms
}

fn ms_to_cover(steps: Nat, speed: Nat) -> Int {
  claim (result - 1) * speed.value() < steps.value() <= result * speed.value()

  division = steps.div_rem(speed) else panic("a run's speed isn't 0")
  whole = division.quotient.to_u64() else panic("the steps fit in one run")
  if division.remainder.is_zero() { Int(whole) } else { Int(whole) + 1 }
}

fn nat(n: Int) -> Nat { Nat.from_u64(u64(n)) }
