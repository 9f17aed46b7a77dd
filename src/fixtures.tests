// Short ways to write the values that several modules' tests need.
import ./amendment { Amendment, Change, Draft }
import ./amounts { Amount }
import ./calendar { Day, Period }
import ./history { History }
import ./rebase
import ./recalculate
import ./tables { Table }

pub fn day(text: Str) -> Day { Day.read(text) else panic("that isn't a date") }

pub fn period(first: Str, last: Str = "9999-12-31") -> Period {
  Period { first: day(first), last: day(last) }
}

pub fn amount(text: Str) -> Amount { Amount.read(text) else panic("that isn't an amount") }

pub fn amendment_text(author: Str, base: Int, changes: Str) -> Text {
  "author: {author}\nreason: Budget\nbase: {base}\n{changes}\n"
}

pub fn draft(author: Str, base: Int, changes: Str) -> Draft {
  amendment.parse(amendment_text(author, base, changes))
}

// Returns a draft that has no `to next` line, as it would be published.
pub fn dated(author: Str, base: Int, changes: Str) -> Amendment {
  draft(author, base, changes).as_written() else panic("it has no `to next` line")
}

pub fn changes_in(text: Str) -> List<Change> { dated("Ann", 0, text).changes }

pub const first_budget = """
  allowance from 2026-01-01 = 10000
  band_width from 2026-01-01 = 30000
  higher_threshold from 2026-01-01 = allowance + band_width
  basic_rate from 2026-01-01 = 20%
  income_tax from 2026-01-01 = bands(allowance: basic_rate, higher_threshold: 40%)
  """

// ## Tables

// This skips the check before a commit, so that the audit's tests can try it on the result.
pub fn amended(take before: Table, changes: Str) -> Table {
  pieces = recalculate.pieces_for(before, changes_in(changes))
  before.with_pieces(pieces)
}

pub fn budget() -> Table { amended(Table.empty(), first_budget) }

// ## Histories

pub fn publish(edit published: History, next: Draft) {
  :publish(revision) = rebase.plan(published, next) else panic("there's something to publish")
  published.add(revision)
}

// Returns a history with a revision for each amendment, which has the one before as its base.
pub fn history_of(amendments: [Str], author: Str = "Ann") -> History {
  var published = History.empty()
  for base, changes in amendments { publish(edit published, draft(author, base, changes)) }
  published
}
