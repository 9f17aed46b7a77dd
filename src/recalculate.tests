import ./fixtures { amended, budget, changes_in, day, period }
import ./model { Edit, Model }
import ./tables

fn pieces_of(published: Table, changes: Str) -> List<Text> {
  pieces = pieces_for(published, changes_in(changes))
  pieces.map(piece => "{piece.name} {piece.period}: {piece.entry.value}")
}

test "a backdated change is cut wherever another input changes" {
  published = amended(budget(), "band_width from 2027-01-01 = 35000")
  expect pieces_of(published, "allowance from 2026-07-01 to 2027-06-30 = 11000") == [
    "allowance from 2026-07-01 to 2027-06-30: 11000",
    "higher_threshold from 2026-07-01 to 2026-12-31: 41000",
    "higher_threshold from 2027-01-01 to 2027-06-30: 46000",
    "income_tax from 2026-07-01 to 2026-12-31: 20% over 11000, 40% over 41000",
    "income_tax from 2027-01-01 to 2027-06-30: 20% over 11000, 40% over 46000",
  ]
}

test "a value whose result stays the same gets no piece" {
  expect pieces_of(budget(), "allowance from 2027-01-01 = 10000").is_empty()
  expect pieces_of(budget(), "allowance from 2027-01-01 = 5000 * 2")
    == ["allowance from 2027-01-01: 10000"]
}

test "bands have to ascend on every day, even if the change is to something that they use" {
  published = amended(budget(), "higher_threshold from 2090-01-01 to 2090-01-01 = 11000")
  expect amended(published, "allowance from 2027-01-01 = 11000") fails Problem.incalculable(
    day("2090-01-01"),
    "income_tax",
    :bad_bands(:out_of_order(_, _)),
  )
}

test "bands are judged after all of an amendment's changes" {
  published = amended(budget(), "higher_threshold from 2026-01-01 = 40000")
  changes = "allowance from 2027-01-01 = 50000\nhigher_threshold from 2027-01-01 = 60000"
  expect pieces_of(published, changes).last()
    == "income_tax from 2027-01-01: 20% over 50000, 40% over 60000"
}

test "a formula's inputs have to be defined on all of its days" {
  expect amended(budget(), "credit from 2025-12-31 = allowance / 10") fails Problem.incalculable(
    day("2025-12-31"),
    "credit",
    :undefined(Input { name: "allowance", date: none }),
  )
}

test "a circle is refused, but two values may use each other on different days" {
  circle = "allowance from 2027-01-01 = higher_threshold - band_width"
  expect amended(budget(), circle) fails Problem.circular(day("2027-01-01"), _)
  expect amended(budget(), "allowance from 2027-01-01 = allowance + 1") fails Problem.circular(_, _)
  expect pieces_of(budget(), "{circle}\nhigher_threshold from 2027-01-01 = 45000")[0]
    == "allowance from 2027-01-01: 15000"
}

test "a gap is refused, unless another change fills it" {
  early = "allowance from 2024-01-01 to 2024-12-31 = 9000"
  expect amended(budget(), early) fails tables.Gap {
    name: "allowance",
    period: period("2025-01-01", "2025-12-31"),
  }

  filled = amended(budget(), "{early}\nallowance from 2025-01-01 to 2025-12-31 = 9500")
  expect filled.timelines["allowance"].spans.size == 3
}

test "a band follows the value that its rate comes from, and can't take more than everything" {
  published =
    amended(budget(), "standard from 2026-01-01 = 40%\nbasic_rate from 2026-01-01 = standard / 2")
  expect pieces_of(published, "standard from 2027-01-01 = 50%") == [
    "basic_rate from 2027-01-01: 0.25",
    "income_tax from 2027-01-01: 25% over 10000, 40% over 40000",
    "standard from 2027-01-01: 0.5",
  ]

  expect amended(published, "standard from 9999-12-31 = 201%") fails Problem.incalculable(
    day("9999-12-31"),
    "income_tax",
    :bad_bands(:impossible_rate(_)),
  )
}

// ## Earlier values

const upratings = """
  a from 2026-01-01 to 2026-12-31 = 100
  a from 2027-01-01 to 2027-12-31 = a on 2026-12-31 * 2
  a from 2028-01-01 to 2028-12-31 = a on 2027-12-31 * 2
  a from 2029-01-01 to 2029-12-31 = 500
  a from 2030-01-01 = a on 2029-12-31 * 2
  half from 2028-07-01 = a / 2
  """

fn uprated() -> Table { amended(Table.empty(), upratings) }

test "a correction flows on through later years, as far as one that's a plain number" {
  expect pieces_of(uprated(), "a from 2026-12-31 to 2026-12-31 = 110") == [
    "a from 2026-12-31 to 2026-12-31: 110",
    "a from 2027-01-01 to 2027-12-31: 220",
    "a from 2028-01-01 to 2028-12-31: 440",
    "half from 2028-07-01 to 2028-12-31: 220",
  ]

  expect pieces_of(uprated(), "a from 2026-01-01 to 2026-12-30 = 110").size == 1
}

fn problem_with(changes: Str) -> Text {
  _ = pieces_of(uprated(), changes) catch problem { return "{problem}" }
  "no problem"
}

test "an earlier value has to be a number on its date, and on no other" {
  expect problem_with("b from 2020-01-01 to 2020-01-01 = 1\nc from 2027-01-01 = b on 2020-01-01")
    == "no problem"
  expect problem_with("b from 2027-01-01 = a on 2025-12-31")
    == "on 2027-01-01, b is invalid: it uses a on 2025-12-31, which isn't defined on that day"
  expect problem_with("a from 2026-12-31 to 2026-12-31 = bands(0: 1%)")
    == "on 2027-01-01, a is invalid: it uses a on 2026-12-31 as a number, but that's a set of bands"
}

test "it's only a circle where a result needs itself, even if it would stay the same" {
  expect problem_with("a from 2029-01-01 = a on 2029-01-01")
    == "on 2029-01-01, a value is calculated from itself, by way of a"
  expect problem_with("a from 2029-01-01 = half on 2029-01-01 * 2")
    == "on 2029-01-01, a value is calculated from itself, by way of a, half"
  expect pieces_of(uprated(), "a from 2029-01-01 = half on 2028-12-31")
    == ["a from 2029-01-01: 200", "half from 2029-01-01: 100"]

  // These use each other on all days but the first, and that's the only one that b reads.
  mutual = "b from 2027-01-01 = c on 2027-01-01\nc from 2027-01-02 = b + 1"
  expect pieces_of(uprated(), "{mutual}\nc from 2027-01-01 to 2027-01-01 = 5")
    == ["b from 2027-01-01: 5", "c from 2027-01-01 to 2027-01-01: 5", "c from 2027-01-02: 6"]
}

// ## Against the model

// The pieces are in order, with no day twice, and each changes all of its days. The report relies
// on that when it shows a piece as what a value becomes.
fn expect_tidy(published: Table, pieces: [Piece]) {
  for at, piece in pieces {
    for part in published.cut(piece.name, piece.period) {
      expect published.on(piece.name, part.first) != piece.entry
    }

    previous = pieces.get(at - 1) else continue
    expect (previous.name[..], previous.period.last) < (piece.name[..], piece.period.first)
  }
}

// Returns the table after the edits, or none if they're refused.
fn after_edits(take published: Table, edits: [Edit]) -> Table? {
  changes = changes_in(model.written(edits))
  pieces = pieces_for(published, changes) catch _ { return none }
  expect_tidy(published, pieces)
  published.with_pieces(pieces) catch _ { none }
}

test "amendments are accepted and calculated as the model says" (steps: [(Edit, Edit?)]) {
  var published = Table.empty(), expected = Model {}
  var amendments: List<List<Edit>> = [copy model.opening[..]]
  for (first, second) in steps {
    amendments.push(model.without_collisions([first, second else first]))
  }

  for edits in amendments {
    proposed = expected.after(edits)
    outcome = after_edits(published, edits)
    expect (outcome is not none) == proposed.is_valid()
    published = outcome else continue
    expected = proposed
    expected.expect_table(published)
  }
}

expect Model {}.after(model.opening).is_valid()
