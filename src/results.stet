// What values come to on each day, without their formulas. A result that stays the same is kept as
// one span, however often it's redefined, so whatever reads it needn't be calculated again.
import ./calendar { Day, Period }
import ./formula { Name, Value }
import ./tables { Entry, Table }
import ./timeline { Timeline }

pub type Results { timelines: Map<Name, Timeline<Value>> = Map() }

pub fn Results.empty() -> Results { Results {} }

pub fn Results.on(self, name: Name, day: Day) -> read Value? { (try @timelines.get(name)).on(day) }

// Whether these are the table's results, and nothing else.
pub spec fn Results.are_of(self, current: Table) -> Bool {
  every name: Name {
    every day: Day { @on(name, day) == value_in(current.on(name, day)) }
  }
}

pub spec fn value_in(entry: Entry?) -> Value? {
  if entry is some(found) { found.value } else { none }
}

pub fn Results.of(current: Table) -> Results {
  claim result.are_of(current)

  var timelines = Map<Name, Timeline<Value>>()
  for name, entries in current.timelines {
    invariant every other: Name {
      if current.timelines.get(other) is some(source) and not _rest.has(other) {
        timelines.get(other) is some(values) and has_values_in(values, source)
      } else {
        not timelines.has(other)
      }
    }

    timelines[name] = values_in(entries)
  }

  Results { timelines }
}

spec fn has_values_in(values: Timeline<Value>, entries: Timeline<Entry>) -> Bool {
  every day: Day { values.on(day) == value_in(entries.on(day)) }
}

fn values_in(entries: Timeline<Entry>) -> Timeline<Value> {
  claim has_values_in(result, entries)

  var values = Timeline<Value>.empty()
  for span in entries.spans { add_or_extend(edit values, span.period, span.item.value) }
  values
}

pub fn Results.add(edit self, name: Name, period: Period, value: Value) {
  add_or_extend(edit @timelines.get_or_insert(name, Timeline.empty()), period, value)
}

fn add_or_extend(edit values: Timeline<Value>, period: Period, value: Value) {
  claim every day: Day {
    values.on(day) == if period.has(day) { some(value) } else { (old values).on(day) }
  }

  var first = period.first
  if values.spans.last() is some(previous)
      and previous.period.last + 1 == period.first
      and previous.item == value {
    first = previous.period.first
  }

  values.splice(Period { first, last: period.last }, value)
}

// Whether the value has one result all through `period`, or none at all.
pub spec fn Results.is_steady(self, name: Name, period: Period) -> Bool {
  every day: Day {
    if period.has(day) { @on(name, day) == @on(name, period.first) }
  }
}

// Returns `period` as far as the first place where the value's result changes.
pub fn Results.first_part(self, name: Name, period: Period) -> Period {
  claim result.first == period.first and result.last <= period.last and @is_steady(name, result)

  values = @timelines.get(name) else return period
  Period { first: period.first, last: min(period.last, values.steady_until(period.first)) }
}
