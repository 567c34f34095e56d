// Stretches of real time.

pub const earliest = -(1 << 48)

// Milliseconds since 1970 in UTC. The range is a little wider than the years 0 to 9999.
pub type Instant = Int where earliest <= it <= 1 << 48

// The time from `from` up to, but not including, `to`.
pub data Span { from: Instant, to: Instant } where from < to

pub spec fn Span.has(self, at: Int) -> Bool { @from <= at < @to }

// How many of the span's milliseconds are between `from` and `to`.
pub spec fn Span.overlap(self, from: Int, to: Int) -> Int {
  max(min(@to, to) - max(@from, from), 0)
}

pub spec fn covers(spans: [Span], at: Int) -> Bool {
  any span in spans { span.has(at) }
}

pub spec fn are_in_order(spans: [Span]) -> Bool {
  every later in 0..spans.size {
    every earlier in 0..later { spans[earlier].to <= spans[later].from }
  }
}

// Whether any of `spans` shares some time with this one.
pub fn Span.meets(self, spans: [Span]) -> Bool {
  claim result == any at: Int { @has(at) and covers(spans, at) }

  prove every span in spans {
    if span.from < @to and @from < span.to {
      @has(max(@from, span.from)) and covers(spans, max(@from, span.from))
    }
  }

  spans.any(span => span.from < @to and @from < span.to)
}

// Returns what's left of the time from `from` to `to` once the pauses are taken out of it. The
// pauses may overlap, and be in any order.
pub fn without(from: Instant, to: Instant, pauses: [Span]) -> List<Span> {
  claim every at: Int {
    covers(result, at) == (from <= at < to and not covers(pauses, at))
  }

  claim are_in_order(result)

  inside = pauses.filter(pause => pause.from < to and from < pause.to)
  sorted = inside.sorted_by(pause => pause.from)

  var left = List<Span>(), next = from
  for index, pause in sorted {
    invariant from <= next and are_in_order(left)
    invariant every span in left { from <= span.from and span.to <= min(next, to) }

    // Nothing that's been kept meets any pause, even one that's still to come.
    invariant every span in left {
      every other in sorted { other.to <= span.from or span.to <= other.from }
    }

    invariant every done in 0..index { sorted[done].to <= next }
    invariant every at in from..next { covers(left, at) or covers(sorted, at) }

    if next < pause.from { left.push(Span { from: next, to: pause.from }) }
    next = max(next, pause.to)
  }

  if next < to { left.push(Span { from: next, to }) }
  left
}
