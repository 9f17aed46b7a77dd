import ./fixtures { dated, day, first_budget, history_of }

fn two_revisions() -> History {
  history_of([first_budget, "allowance from 2026-01-01 = 11000"])
}

test "a backdated revision leaves the earlier table as it was" {
  history = two_revisions()
  expect history.table_at(0).timelines.is_empty()
  for (number, expected) in [(1, "40000"), (2, "41000")] {
    threshold = history.table_at(number)
      .on("higher_threshold", day("2026-05-01"))
      .map(entry => "{entry.value}")
    expect threshold == expected
  }
}

type FewDays = Int where 0 <= it < 8

test "each table, or the first gap, is what comes of splicing the revisions in turn" (
  revisions: List<List<(Bool, FewDays, FewDays)>>,
) {
  var history = History.empty(), spliced = Table.empty()
  for base, drawn in revisions {
    written = formula.parse("{base}")
    pieces = drawn.map(((is_rate, a, b)) => Piece {
      name: if is_rate { "rate" } else { "other" },
      period: calendar.Period { first: Day(min(a, b)), last: Day(max(a, b)) },
      entry: Entry { formula: written, value: written.calculate(Map()) },
    })

    history.add(history.next(dated("Ann", base, first_budget), pieces))
    spliced = spliced.with_pieces(pieces) catch gap {
      // A later revision can't mend it.
      filler = Piece { ..pieces[0], name: gap.name, period: calendar.all_time }
      history.add(history.next(dated("Ann", base + 1, first_budget), [filler]))
      for number in [base + 1, base + 2] {
        _ = history.table_at(number) catch damage {
          expect damage == :gap(base + 1, gap)
          continue
        }

        expect false
      }

      return
    }

    expect history.table_at(base + 1) == spliced
  }
}

test "a revision that's altered, skipped or from another history is refused" {
  [first, second] = two_revisions().revisions else panic("there are two")
  var copied = History.empty()
  expect copied.add(second) fails Damage.missing(1)
  expect copied.add(Revision { ..second, number: 1 }) fails Damage.altered(1)
  expect copied.add(Revision { ..first, pieces: copy first.pieces[1..] }) fails Damage.altered(1)
  expect copied.add(Revision { ..first, amendment: second.amendment }) fails Damage.altered(1)
  expect copied.revisions.is_empty()
}

// Registries hold revisions like this one for good, so don't update it to suit a change of format.
const published = [
  `{"number":1,"fingerprint":"ee15b2cf8c82b7e01ebefef0ce8cc5a767dcc9794608a32487fec52f662e9fba",`,
  `"amendment":{"author":"Zoë","reason":"Budget","base":0,"changes":[`,
  `{"name":"rate","period":{"first":"2026-01-01","last":"9999-12-31"},"formula":"20%"},`,
  `{"name":"tax","period":{"first":"2026-01-01","last":"2026-12-31"},"formula":"bands(100: rate)"}`,
  `]},"pieces":[{"name":"rate","period":{"first":"2026-01-01","last":"9999-12-31"},`,
  `"entry":{"formula":"20%","value":{"amount":"0.2"}}},`,
  `{"name":"tax","period":{"first":"2026-01-01","last":"2026-12-31"},`,
  `"entry":{"formula":"bands(100: rate)",`,
  `"value":{"bands":{"rows":[{"threshold":"100","rate":"0.2"}]}}}}]}`,
].join("")

test "a revision in the first format is read, and written back the same" {
  var history = History.empty()
  history.add(json.decode<Revision>(published))
  expect json.encode(history.revisions[0]) == published
}

test "a revision's size is that of its amendment and its pieces, in bytes" {
  Revision { amendment, pieces, .. } = json.decode<Revision>(published)
  some_pieces = pieces[..each(0, 1, 2)]
  expect size_in_bytes(amendment, some_pieces)
    == json.encode(amendment).size + json.encode(some_pieces).size
}

test "bands that don't ascend can't even be read" {
  descending = published.replace(`"rows":[`, `"rows":[{"threshold":"200","rate":"0.1"},`)
  expect json.decode<Revision>(descending) fails json.Error { .. }
}
