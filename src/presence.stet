// The minutes of one day that an employee really works.

// Counted from the midnight that starts the day. A night shift runs into the next day, and an
// absence or a meal break may have begun the day before, or end the day after that.
pub type Minute = Int where -1440 <= it <= 3 * 1440

// The minutes from `start` up to `end`, which isn't one of them.
pub data Span { start: Minute, end: Minute }

// Every shift lies within this, since it ends by the second midnight.
pub const shift_window = Span { start: 0, end: 2 * 1440 }

// The spans may overlap, and be in any order.
pub data Presence { scheduled: List<Span>, absent: List<Span> }

pub spec fn covers(spans: [Span], minute: Int) -> Bool {
  any span in spans { span.start <= minute < span.end }
}

pub spec fn is_worked(presence: Presence, minute: Int) -> Bool {
  covers(presence.scheduled, minute) and not covers(presence.absent, minute)
}

// Looks at one minute at a time, so no minute can be counted or removed twice.
pub spec fn minutes_in(presence: Presence, start: Int, end: Int) -> Int {
  decreases end - start
  claim result >= 0

  // There's no work just when absences cover all that was scheduled.
  claim (result == 0) == every minute in start..end { not is_worked(presence, minute) }

  if end <= start { return 0 }
  minutes_in(presence, start, end - 1) + Int(is_worked(presence, end - 1))
}

pub fn Presence.minutes_worked(self, within_span: Span) -> Int {
  claim result == minutes_in(self, within_span.start, within_span.end)

  var total = 0, at = within_span.start
  while at < within_span.end {
    invariant within_span.start <= at <= max(within_span.start, within_span.end)

    // The total so far is the minute-by-minute count up to `at`.
    invariant total == minutes_in(self, within_span.start, at)

    next = next_edge(@absent, at, next_edge(@scheduled, at, within_span.end))
    proof uniform_stretch(self, within_span.start, at, next)
    if @works_at(at) { total += next - at }
    at = next
  }

  total
}

// Whether some minute is worked both in this day's shift and in the next day's.
pub fn Presence.shares_work_with_next(self, next: Presence) -> Bool {
  claim result
    == any minute in 0..1440 { is_worked(self, 1440 + minute) and is_worked(next, minute) }

  for minute in 0..1440 {
    if @works_at(1440 + minute) and next.works_at(minute) { return true }
  }

  false
}

fn Presence.works_at(self, minute: Minute) -> Bool {
  is_covered(@scheduled, minute) and not is_covered(@absent, minute)
}

fn is_covered(spans: [Span], minute: Minute) -> Bool {
  claim result == covers(spans, minute)

  spans.any(span => span.start <= minute < span.end)
}

spec fn has_no_edge_between(spans: [Span], low: Int, high: Int) -> Bool {
  every span in spans {
    not (low < span.start < high) and not (low < span.end < high)
  }
}

// The first minute after `at` on which a span starts or ends, or `limit` if that comes sooner.
fn next_edge(spans: [Span], at: Minute, limit: Minute) -> Minute {
  require at < limit
  claim at < result <= limit and has_no_edge_between(spans, at, result)

  var next = limit
  for span in spans {
    if at < span.start < next { next = span.start }
    if at < span.end < next { next = span.end }
  }

  next
}

// Between two edges, either every minute is worked or none is.
proof fn uniform_stretch(presence: Presence, start: Int, at: Int, next: Int) {
  require start <= at <= next
  require has_no_edge_between(presence.scheduled, at, next)
  require has_no_edge_between(presence.absent, at, next)
  decreases next - at
  claim minutes_in(presence, start, next)
    == minutes_in(presence, start, at) + if is_worked(presence, at) { next - at } else { 0 }

  if at < next { uniform_stretch(presence, start, at, next - 1) }
}

pub proof fn more_absence_means_less_work(more: Presence, less: Presence, start: Int, end: Int) {
  require every minute: Int {
    covers(more.scheduled, minute) == covers(less.scheduled, minute)
  }

  require every minute: Int {
    if covers(less.absent, minute) { covers(more.absent, minute) }
  }

  decreases end - start
  claim minutes_in(more, start, end) <= minutes_in(less, start, end)

  if start < end { more_absence_means_less_work(more, less, start, end - 1) }
}
