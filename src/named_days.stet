// The days that an amendment's changes name, kept so that asking about a period is quick.
import ./amendment { Change }
import ./calendar { Day, Period }
import ./formula { Name }
import ./timeline { Timeline }

// `first` is the first day that's named for any value.
pub type NamedDays { pub readonly first: Day?, by_name: Map<Name, Timeline<Bool>> }

pub spec fn NamedDays.has(self, name: Name, day: Day) -> Bool {
  @by_name.get(name) is some(days) and days.covers(day)
}

// Whether these are the days that the changes define, and no others.
pub spec fn NamedDays.are_of(self, changes: [Change]) -> Bool {
  (@first is none or changes.any(change => change.period.first == @first)) and every day: Day {
    every name: Name {
      @has(name, day) == changes.any(change => change.defines(name, day))
    }
  }
}

pub fn NamedDays.of(changes: [Change]) -> NamedDays {
  claim result.are_of(changes)

  var named = NamedDays { first: changes.map(change => change.period.first).min(), by_name: Map() }
  for at, change in changes {
    // This spares the prover a long search.
    invariant every name: Name {
      every day: Day {
        named.has(name, day) == changes[..at].any(done => done.defines(name, day))
      }
    }

    named.by_name.get_or_insert(change.name, Timeline.empty()).splice(change.period, true)
  }

  named
}

pub fn NamedDays.has_all(self, name: Name, period: Period) -> Bool {
  @by_name.get(name) is some(days) and days.covers_all(period)
}

pub fn NamedDays.has_any(self, name: Name, period: Period) -> Bool {
  @by_name.get(name) is some(days) and days.covers_any(period)
}
