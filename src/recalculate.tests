import ./fixtures { day, draft, first_budget, period }
import ./tables

fn amended(take published: Table, changes: Str) -> Table {
  pieces = pieces_for(published, draft("Ann", 0, changes).changes)
  published.with_pieces(pieces)
}

fn budget() -> Table { amended(Table.empty(), first_budget) }

fn pieces_of(published: Table, changes: Str) -> List<Text> {
  pieces = pieces_for(published, draft("Ann", 0, changes).changes)
  pieces.map(piece => "{piece.name} {piece.period}: {piece.entry.value}")
}

test "a backdated change is cut wherever another input changes" {
  published = amended(budget(), "band_width from 2027-01-01 = 35000")
  expect pieces_of(published, "allowance from 2026-07-01 to 2027-06-30 = 11000") == [
    "allowance from 2026-07-01 to 2027-06-30: 11000",
    "higher_threshold from 2026-07-01 to 2026-12-31: 41000",
    "higher_threshold from 2027-01-01 to 2027-06-30: 46000",
    "income_tax from 2026-07-01 to 2026-12-31: 20% over 11000, 40% over 41000",
    "income_tax from 2027-01-01 to 2027-06-30: 20% over 11000, 40% over 46000",
  ]
}

test "a value whose result stays the same gets no piece" {
  expect pieces_of(budget(), "allowance from 2027-01-01 = 10000").is_empty()
  expect pieces_of(budget(), "allowance from 2027-01-01 = 5000 * 2")
    == ["allowance from 2027-01-01: 10000"]
}

test "bands have to ascend on every day, even if the change is to something that they use" {
  published = amended(budget(), "higher_threshold from 2090-01-01 to 2090-01-01 = 11000")
  expect amended(published, "allowance from 2027-01-01 = 11000") fails Problem.incalculable(
    day("2090-01-01"),
    "income_tax",
    :bad_bands(:out_of_order(_, _)),
  )
}

test "bands are judged after all of an amendment's changes" {
  published = amended(budget(), "higher_threshold from 2026-01-01 = 40000")
  changes = "allowance from 2027-01-01 = 50000\nhigher_threshold from 2027-01-01 = 60000"
  expect pieces_of(published, changes).last()
    == "income_tax from 2027-01-01: 20% over 50000, 40% over 60000"
}

test "a formula's inputs have to be defined on all of its days" {
  expect amended(budget(), "credit from 2025-12-31 = allowance / 10") fails Problem.incalculable(
    day("2025-12-31"),
    "credit",
    :undefined("allowance"),
  )
}

test "a circle is refused, but two values may use each other on different days" {
  circle = "allowance from 2027-01-01 = higher_threshold - band_width"
  expect amended(budget(), circle) fails Problem.circular(day("2027-01-01"), _)
  expect amended(budget(), "allowance from 2027-01-01 = allowance + 1") fails Problem.circular(_, _)
  expect pieces_of(budget(), "{circle}\nhigher_threshold from 2027-01-01 = 45000")[0]
    == "allowance from 2027-01-01: 15000"
}

test "a gap is refused, unless another change fills it" {
  early = "allowance from 2024-01-01 to 2024-12-31 = 9000"
  expect amended(budget(), early) fails tables.Gap {
    name: "allowance",
    period: period("2025-01-01", "2025-12-31"),
  }

  filled = amended(budget(), "{early}\nallowance from 2025-01-01 to 2025-12-31 = 9500")
  expect filled.timelines["allowance"].spans.size == 3
}

// ## A model, which keeps a rule for each value on each day, and calculates everything afresh

type Slot = a | b | c | d
type FewDays = Int where 0 <= it < 6
type Small = Int where 0 <= it < 4
type Rule = fixed(Small) | plus(Slot, Small) | sum(Slot, Slot) | bands(Slot, Slot)
data Edit { slot: Slot, days: (FewDays, FewDays), rule: Rule }
type Model { rules: Map<(Slot, Int), Rule> = Map() }

fn Edit.first(self) -> Int { min(@days.0, @days.1) }
fn Edit.last(self) -> Int { max(@days.0, @days.1) }

fn Rule.source(self) -> Text {
  match self {
    :fixed(number) => "{number}"
    :plus(slot, number) => "{slot.name} + {number}"
    :sum(left, right) => "{left.name} + {right.name}"
    :bands(low, high) => "bands({low.name}: 10%, {high.name}: 20%)"
  }
}

// With four values, a longer chain than that is a circle.
fn Model.number(self, slot: Slot, at: Int, depth: Int = 0) -> Int? {
  if depth > 4 { return none }

  match try @rules.get((slot, at)) {
    :fixed(number) => number
    :plus(input, number) => (try @number(input, at, depth + 1)) + number
    :sum(left, right) => (try @number(left, at, depth + 1)) + (try @number(right, at, depth + 1))
    :bands(_, _) => none
  }
}

fn Model.result(self, slot: Slot, at: Int) -> Text? {
  :bands(low, high) = try @rules.get((slot, at)) else return "{try @number(slot, at)}"
  (lower, higher) = (try @number(low, at), try @number(high, at))
  if lower < higher { "10% over {lower}, 20% over {higher}" } else { none }
}

fn Model.is_valid(self) -> Bool {
  Slot.all.all(slot => {
    days = [0, 1, 2, 3, 4, 5].filter(at => @rules.has((slot, at)))
    days.all(at => @result(slot, at) is not none and at - days[0] < days.size)
  })
}

const opening = [
  Edit { slot: :a, days: (1, 4), rule: :fixed(1) },
  Edit { slot: :b, days: (1, 4), rule: :plus(:a, 1) },
  Edit { slot: :c, days: (1, 4), rule: :sum(:a, :b) },
  Edit { slot: :d, days: (2, 3), rule: :bands(:b, :c) },
]

// Returns the table after the edits, or none if they're refused.
fn after_edits(published: Table, edits: [Edit]) -> Table? {
  lines = edits.map(each_edit => {
    period = Period { first: Day(each_edit.first()), last: Day(each_edit.last()) }
    "{each_edit.slot.name} {period} = {each_edit.rule.source()}"
  })

  amended(published, lines.join("\n")) catch _ { none }
}

test "amendments are accepted and calculated as the model says" (steps: [(Edit, Edit?)]) {
  var published = Table.empty(), model = Model {}
  var amendments: List<List<Edit>> = [copy opening[..]]
  for (first, second) in steps {
    amendments.push(
      if second is some(other) and other.slot != first.slot { [first, other] } else { [first] }
    )
  }

  for edits in amendments {
    var proposed = copy model
    for change in edits {
      for at in change.first()..=change.last() { proposed.rules[(change.slot, at)] = change.rule }
    }

    outcome = after_edits(published, edits)
    expect (outcome is not none) == proposed.is_valid()
    published = outcome else continue
    model = proposed
    for slot in Slot.all {
      for at in -1..=6 {
        entry = published.on(slot.name, Day(at))
        expect entry.map(found => "{found.value}") == model.result(slot, at)
        expect entry.map(found => "{found.formula}") == model.rules.get((slot, at))?.source()
      }
    }
  }
}
