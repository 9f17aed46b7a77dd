import ./amounts { Amount }
import ./fixtures { draft, history_of, publish }
import ./formula { Value }

// ## Entries

fn value_of(source: Str) -> Value { formula.parse(source).calculate(Map()) }

test "what's printed for an entry begins with its result, whatever its formula says" (
  other: Amount,
) {
  sources: [Str] = ["0", "20%", "(0.2)", "-1", "12000", "1 / 3", "bands(0: 20%)", "bands(1: 20%)"]
  value = each(sources.map(source => value_of(source)) + [Value.amount(other)])
  entry = Entry { formula: formula.parse(each(sources)), value }
  shown = Text(describe(entry).cut_text(" = ").0)
  expect shown == "{value}" or value_of(shown) == value
}

// ## Reviews

type Month = Int where 1 <= it <= 6
type Base = Int where 1 <= it <= 4
type Rate = low | high
data Edit { rate: Rate, months: (Month, Month) }

fn Edit.written(self, percent: Int) -> Text {
  (first, last) = (min(@months.0, @months.1), max(@months.0, @months.1))
  "{@rate.name} from 2026-0{first}-01 to 2026-0{last}-28 = {percent}%"
}

// Returns what the review says, or none if the amendment goes ahead.
fn review_of(published: History, ours: Draft) -> Text? {
  _ = rebase.plan(published, ours) catch Review(reason) { return review(reason).join("\n") }
  none
}

test "a review's new base gets past the overlaps, and past no change that it hasn't shown" (
  theirs: [Edit; 4],
  ours: Edit,
  seen: Base,
) {
  var published = history_of(["low from 2026-01-01 = 0%\nhigh from 2026-01-01 = 0%"])
  for at, change in theirs {
    changes = "{change.written(at + 1)}\nextra{at} from 2026-01-01 = 1"
    publish(edit published, draft("Ann", at + 1, changes))
  }

  message = review_of(published, draft("Bob", seen, ours.written(50))) else return
  (_, some(ending)) = message.cut_text("set its base to ") else panic("it names a base")
  base = ending.trim_suffix(".").to_int() else panic("that's a number")
  expect review_of(published, draft("Bob", base, ours.written(50))) is none
  for revision in published.revisions[seen..base] {
    for change in revision.amendment.changes { expect message.contains("{change}") }
  }
}
