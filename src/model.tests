// A slow, plain model of a tax table. It keeps a rule for each value in each stretch of days, and
// calculates everything afresh. It shares no arithmetic or splicing with the program.
import ./calendar { Day, Period }
import ./formula { Value }
import ./tables { Table }

pub type Slot = a | b | c | d | e | f
pub type Small = Int where 0 <= it < 4

pub type Rule =
  | fixed(Small)
  | plus(Slot, Small)
  | sum(Slot, Slot)
  | third(Slot)
  | bands(Slot, Slot, rate: Slot?)
  | earlier(Slot, Stretch, plus: Slot?)  // reads that stretch's first day

// All of time is cut into these stretches, and six of them are single days.
const first_days = [-719_528, -400, 0, 1, 2, 3, 4, 5, 6, 400]

pub type Stretch = Int where 0 <= it < 10

fn days_of(first: Int, last: Int) -> Period {
  after = first_days.get(last + 1) else 2_932_897
  Period { first: Day(first_days[first]), last: Day(after - 1) }
}

pub data Edit { slot: Slot, stretches: (Stretch, Stretch), rule: Rule }

fn Edit.first(self) -> Int { min(@stretches.0, @stretches.1) }
fn Edit.last(self) -> Int { max(@stretches.0, @stretches.1) }

// A line can't read a date after its first day, so a later one stands for that day.
fn Edit.allowed_rule(self) -> Rule {
  if @rule is :earlier(slot, at, plus) { :earlier(slot, min(at, @first()), plus) } else { @rule }
}

pub fn Edit.collides(self, other: Edit) -> Bool {
  @slot == other.slot and @first() <= other.last() and other.first() <= @last()
}

// Leaves out each edit that defines a value on a day that an earlier one does.
pub fn without_collisions(edits: [Edit]) -> List<Edit> {
  var kept = List<Edit>()
  for change in edits {
    if not kept.any(earlier => earlier.collides(change)) { kept.push(change) }
  }

  kept
}

// Returns the edits as an author would write them.
pub fn written(edits: [Edit]) -> Text {
  lines = edits.map(change => {
    "{change.slot.name} {days_of(change.first(), change.last())} = {change.allowed_rule().source()}"
  })

  lines.join("\n")
}

// Returns a `to next` line from each edit's first day.
pub fn written_to_next(edits: [Edit]) -> Text {
  lines = edits.map(change => {
    first = days_of(change.first(), change.last()).first
    "{change.slot.name} from {first} to next = {change.allowed_rule().source()}"
  })

  lines.join("\n")
}

fn Rule.source(self) -> Text {
  match self {
    :fixed(number) => "{number}"
    :plus(slot, number) => "{slot.name} + {number}"
    :sum(left, right) => "{left.name} + {right.name}"
    :third(slot) => "{slot.name} / 3"
    :bands(low, high, rate) => "bands({low.name}: 10%, {high.name}: {rate?.name else "20%"})"
    :earlier(slot, at, plus) => "{slot.name} on {days_of(at, at).first} + {plus?.name else "1"}"
  }
}

// Some of these have an end, and some don't. Only a band's rate uses e, and only e uses f.
pub const opening = [
  Edit { slot: :a, stretches: (1, 9), rule: :fixed(1) },
  Edit { slot: :b, stretches: (3, 9), rule: :plus(:a, 1) },
  Edit { slot: :c, stretches: (3, 6), rule: :sum(:a, :b) },
  Edit { slot: :d, stretches: (4, 5), rule: :bands(:b, :c, :e) },
  Edit { slot: :d, stretches: (6, 9), rule: :bands(:a, :b, :e) },
  Edit { slot: :e, stretches: (2, 9), rule: :third(:f) },
  Edit { slot: :f, stretches: (0, 9), rule: :fixed(2) },
]

pub data Model {
  rules: Map<(Slot, Int), Rule> = Map(),
  revision: Int = 0,
  written_in: Map<(Slot, Int), Int> = Map(),  // the revision that each rule is from
}

pub fn Model.after(self, edits: [Edit]) -> Model {
  var edited = Model { ..self, revision: @revision + 1 }
  for change in edits {
    for at in change.first()..=change.last() {
      edited.rules[(change.slot, at)] = change.allowed_rule()
      edited.written_in[(change.slot, at)] = edited.revision
    }
  }

  edited
}

// Returns `edits`, and then each of `to_next` from its first stretch to the value's next change.
pub fn Model.with_ends(self, edits: [Edit], to_next: [Edit]) -> List<Edit> {
  edits + to_next.map(change => {
    var last = change.first()
    while last < 9
        and @rules.get((change.slot, last + 1))?.source()
          == @rules.get((change.slot, last))?.source()
        and @written_in.get((change.slot, last + 1)) == @written_in.get((change.slot, last))
        and not (edits + to_next).any(
          other => other.slot == change.slot and other.first() == last + 1
        ) {
      last += 1
    }

    Edit { ..change, stretches: (change.first(), last) }
  })
}

const one = 1_000_000

// Returns millionths. With six values in ten stretches, a longer chain than that is a circle.
fn Model.number(self, slot: Slot, at: Int, depth: Int = 0) -> Int? {
  if depth > 60 { return none }

  match try @rules.get((slot, at)) {
    :fixed(number) => number * one
    :plus(input, number) => (try @number(input, at, depth + 1)) + number * one
    :sum(left, right) => (try @number(left, at, depth + 1)) + (try @number(right, at, depth + 1))
    :third(input) => ((try @number(input, at, depth + 1)) + 1) / 3
    :bands(_, _, _) => none
    :earlier(input, then, plus) => {
      added = if plus is some(other) { try @number(other, at, depth + 1) } else { one }
      (try @number(input, then, depth + 1)) + added
    }
  }
}

// Returns one number for an amount, or each band's threshold and rate.
fn Model.result(self, slot: Slot, at: Int) -> List<Int>? {
  :bands(low, high, rate) = try @rules.get((slot, at)) else return [try @number(slot, at)]
  (lower, higher) = (try @number(low, at), try @number(high, at))
  top_rate = if rate is some(input) { try @number(input, at) } else { one / 5 }
  if lower < higher and top_rate <= one { [lower, one / 10, higher, top_rate] } else { none }
}

pub fn Model.is_valid(self) -> Bool {
  Slot.all.all(slot => {
    covered = [0, 1, 2, 3, 4, 5, 6, 7, 8, 9].filter(at => @rules.has((slot, at)))
    covered.all(at => @result(slot, at) is not none and at - covered[0] < covered.size)
  })
}

fn numbers_in(value: Value) -> List<Int> {
  match value {
    :amount(amount) => [amount.millionths]
    :bands(bands) => bands.rows.flat_map(band => [band.threshold.millionths, band.rate.millionths])
  }
}

// Compares every day, since nothing may begin or end inside a stretch.
pub fn Model.expect_table(self, current: Table) {
  expect current.timelines.keys().all(name => Slot.from_name(name) is not none)
  for slot in Slot.all {
    for at in 0..first_days.size {
      days = days_of(at, at)
      expect current.cut(slot.name, days) == [days]

      entry = current.on(slot.name, days.first)
      expect entry.map(found => numbers_in(found.value)) == @result(slot, at)
      expect entry.map(found => "{found.formula}") == @rules.get((slot, at))?.source()
    }
  }
}
