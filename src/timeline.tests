import random
import ./fixtures { day, period }

fn lines(timeline: Timeline<Int>) -> List<Text> {
  timeline.spans.map(span => "{span.item} {span.period}")
}

test "a backdated change cuts the span that it falls inside" {
  var timeline = Timeline<Int> {}
  timeline.splice(period("2026-01-01"), 1)
  timeline.splice(period("2026-06-01", "2026-06-30"), 2)
  expect lines(timeline)
    == ["1 from 2026-01-01 to 2026-05-31", "2 from 2026-06-01 to 2026-06-30", "1 from 2026-07-01"]
  expect timeline.on(day("2025-12-31")) is none
}

test "a change can reach the first and last days that there are" {
  var timeline = Timeline<Int> {}
  timeline.splice(period("0000-01-01"), 1)
  timeline.splice(period("0000-01-01", "0000-01-01"), 2)
  timeline.splice(period("9999-12-31"), 3)
  expect lines(timeline)
    == ["2 from 0000-01-01 to 0000-01-01", "1 from 0000-01-02 to 9999-12-30", "3 from 9999-12-31"]
}

test "a gap is the days between two spans" {
  var timeline = Timeline<Int> {}
  timeline.splice(period("2026-01-01", "2026-12-31"), 1)
  timeline.splice(period("2027-01-02"), 2)
  expect timeline.first_gap() == period("2027-01-01", "2027-01-01")

  timeline.splice(period("2027-01-01", "2027-01-01"), 3)
  expect timeline.first_gap() is none
}

type FewDays = Int where 0 <= it < 10

test "a timeline agrees with a list that has an item for each day" (changes: [(FewDays, FewDays)]) {
  var timeline = Timeline<Int> {}, model = List.filled(10, -1)
  for item, (a, b) in changes {
    timeline.splice(Period { first: Day(min(a, b)), last: Day(max(a, b)) }, item)
    for at in min(a, b)..=max(a, b) { model[at] = item }
    for at, expected in model { expect (timeline.on(Day(at)) else -1) == expected }

    has_gap = model.split_where(each_item => each_item == -1).count(run => run.size > 0) > 1
    expect (timeline.first_gap() is not none) == has_gap
  }
}

test "laying spans all at once cuts them just as splicing each in turn does" (seed: u64) {
  var rng = random.new(seed), spans = List<Span<Int>>(), spliced = Timeline<Int> {}
  for _ in 0..rng.below(5 * most_to_splice) {
    start = rng.below(2000)
    days = Period {
      first: if rng.below(500) == 0 { calendar.start_of_time } else { Day(start) },
      last: if rng.below(500) == 0 { calendar.end_of_time } else { Day(start + rng.below(9)) },
    }

    span = Span { period: days, item: rng.below(3) }
    spliced.splice(span.period, span.item)
    spans.push(span)
  }

  expect layered(spans) == spliced
}
