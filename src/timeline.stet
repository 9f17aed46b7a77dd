// What one value is on each day, and how a change is spliced into that.
import ./calendar { Day, Period }

pub data Span<T> { period: Period, item: T }

pub type Timeline<T> { pub readonly spans: List<Span<T>> = [] }
  // The spans are in order, and no day is in two of them.
  claim every later in 0..@spans.size {
    every earlier in 0..later { @spans[earlier].period.last < @spans[later].period.first }
  }

pub fn Timeline.empty<T>() -> Timeline<T> { Timeline {} }

pub spec fn Timeline.covers(self, day: Day) -> Bool {
  any span in @spans { span.period.has(day) }
}

// Returns how many spans end before `day`, which is also the index of the next one.
fn Timeline.count_before(self, day: Day) -> Int {
  claim 0 <= result <= @spans.size
  claim every at, span in @spans { (at < result) == (span.period.last < day) }

  @spans.partition_point(span => span.period.last < day)
}

// Returns how many spans begin on or before `day`.
fn Timeline.count_begun(self, day: Day) -> Int {
  claim 0 <= result <= @spans.size
  claim every at, span in @spans { (at < result) == (span.period.first <= day) }

  @spans.partition_point(span => span.period.first <= day)
}

// Returns what's in force on `day`, or none if that day isn't covered.
pub fn Timeline.on(self, day: Day) -> read T? {
  claim (result is not none) == @covers(day)
  claim every span in @spans {
    if span.period.has(day) { result is some(item) and identical(item, span.item) }
  }

  span = try @spans.get(@count_before(day))
  if span.period.has(day) { span.item } else { none }
}

// Returns the last day of the span that `day` is in, or of the uncovered days that it's among.
pub fn Timeline.steady_until(self, day: Day) -> Day {
  claim result >= day
  claim every other: Day {
    if day <= other <= result { identical(@on(other), @on(day)) }
  }

  span = @spans.get(@count_before(day)) else return calendar.end_of_time
  if span.period.has(day) { span.period.last } else { span.period.first - 1 }
}

// Whether every day of `period` is covered.
pub fn Timeline.covers_all(self, period: Period) -> Bool {
  claim result == every day: Day { not period.has(day) or @covers(day) }

  var day = period.first
  while @on(day) is not none {
    invariant period.has(day) and every done: Day {
      if period.first <= done < day { @covers(done) }
    }

    last = @steady_until(day)
    if last >= period.last { return true }
    day = last + 1
  }

  false
}

// Whether some day of `period` is covered.
pub fn Timeline.covers_any(self, period: Period) -> Bool {
  claim every day: Day {
    if period.has(day) and @covers(day) { result }
  }

  @on(period.first) is not none or @steady_until(period.first) < period.last
}

// Returns the spans that share a day with `period`, uncut.
pub fn Timeline.during(self, period: Period) -> [Span<T>] {
  @spans[@count_before(period.first)..@count_begun(period.last)]
}

// Makes `item` the only thing in force during `period`. A span that reaches outside the period is
// cut, and keeps its other days.
pub fn Timeline.splice<T: Copy + Owned>(edit self, period: Period, take item: T) {
  claim every day: Day {
    if period.has(day) {
      @on(day) is some(now) and identical(now, old item)
    } else {
      identical(@on(day), (old self).on(day))
    }
  }

  if period.first > calendar.start_of_time { @cut_after(period.first - 1) }
  @cut_after(period.last)
  start = @count_before(period.first)
  end = @count_begun(period.last)
  if end == start + 1 {
    // A correction replaces each later span in turn, so this mustn't move all those after it.
    @spans[start] = Span { period, item }
  } else {
    @spans.remove_range(start, end)
    @spans.insert(start, Span { period, item })
  }
}

// If one span has both `day` and the day after it, this makes it two spans.
fn Timeline.cut_after<T: Copy + Owned>(edit self, day: Day) {
  claim every other: Day { identical(@on(other), (old self).on(other)) }
  claim every span in @spans { not (span.period.first <= day < span.period.last) }
  claim every span in @spans {
    any whole in old @spans {
      whole.period.first <= span.period.first and span.period.last <= whole.period.last
    }
  }

  at = @count_before(day)
  Span { period, item } = @spans.get(at) else return
  if period.first <= day < period.last {
    @spans.insert(at + 1, Span { period: Period { first: day + 1, last: period.last }, item })
    @spans[at].period = Period { first: period.first, last: day }
  }
}

// What's in force on a day, once the spans are laid over each other in order.
pub spec fn top_on<T: Copy>(spans: [Span<T>], day: Day) -> T? {
  top = spans.last() else return none
  if top.period.has(day) { top.item } else { top_on(spans[..spans.size - 1], day) }
}

// A splice may move every later span, so more than this many are laid in halves.
const most_to_splice = 1024

// Lays each span over those before it. It's quick whatever order their days are in.
pub fn layered<T: Copy + Owned>(spans: [Span<T>]) -> Timeline<T> {
  claim every day: Day { identical(result.on(day), top_on(spans, day)) }

  // If they end in order, there are never any later spans to move.
  if spans.size > most_to_splice and not spans.map(span => span.period.last).is_sorted() {
    half = spans.size / 2
    proof later_spans_are_on_top(spans, half)
    return layered(spans[half..]).over(layered(spans[..half]))
  }

  var timeline = Timeline<T>.empty()
  for span in spans { timeline.splice(span.period, span.item) }
  timeline
}

proof fn later_spans_are_on_top<T: Copy>(spans: [Span<T>], at: Int) {
  require 0 <= at <= spans.size
  claim every day: Day {
    identical(top_on(spans, day), top_on(spans[at..], day) else top_on(spans[..at], day))
  }
}

// Returns this timeline, with `beneath` in force on the days that it doesn't cover.
pub fn Timeline.over<T: Copy + Owned>(take self, beneath: Timeline<T>) -> Timeline<T> {
  claim every day: Day {
    identical(result.on(day), (old self).on(day) else beneath.on(day))
  }

  if beneath.spans.is_empty() { return self }

  var both = Timeline<T>.empty(), first = calendar.start_of_time
  loop {
    invariant every day: Day {
      identical(both.on(day), if day < first { @on(day) else beneath.on(day) } else { none })
    }

    var last = @steady_until(first)
    if @on(first) is some(item) {
      both.push(Period { first, last }, item)
    } else {
      last = min(last, beneath.steady_until(first))
      if beneath.on(first) is some(item) { both.push(Period { first, last }, item) }
    }

    if last == calendar.end_of_time { return both }
    first = last + 1
  }
}

// Splices in a span that comes after all the others, which takes no search.
fn Timeline.push<T: Copy + Owned>(edit self, period: Period, take item: T) {
  proved require every span in @spans { span.period.last < period.first }
  claim every day: Day {
    if period.has(day) {
      @on(day) is some(now) and identical(now, old item)
    } else {
      identical(@on(day), (old self).on(day))
    }
  }

  @spans.push(Span { period, item })
}

// Each span begins on the day after the one before it ends.
pub spec fn Timeline.is_unbroken(self) -> Bool {
  every at in 1..@spans.size { @spans[at - 1].period.last + 1 == @spans[at].period.first }
}

// Returns the first days that aren't covered, though there are covered days before and after them.
pub fn Timeline.first_gap(self) -> Period? {
  claim (result is none) == @is_unbroken()
  claim if result is some(gap) { gap.is_gap_in(day => @covers(day)) }

  for at in 1..@spans.size {
    before = @spans[at - 1].period.last
    after = @spans[at].period.first
    if before + 1 < after { return Period { first: before + 1, last: after - 1 } }
  }

  none
}

// From an unbroken timeline's first day to its last, each day is in exactly one span.
pub proof fn has_one_span_a_day<T>(timeline: Timeline<T>, day: Day) {
  require timeline.is_unbroken(), timeline.spans.size > 0
  require timeline.spans[0].period.first
    <= day
    <= timeline.spans[timeline.spans.size - 1].period.last
  claim any only in 0..timeline.spans.size {
    every at, span in timeline.spans { span.period.has(day) == (at == only) }
  }

  spec only = timeline.count_before(day)
  prove timeline.spans[only].period.has(day)
}
