// Sample taxpayers, and what an amendment does to their tax.
import csv
import ./bands { Income, Money }
import ./calendar { Day, Period }
import ./formula { Name }
import ./tables { Entry, Piece, Table }

// `tax` names the set of bands that the income is taxed by.
pub data Taxpayer is csv.Csv { name: Text, tax: Name, income: Income }

pub fn parse(text: Str) -> List<Taxpayer> { csv.decode<Taxpayer>(text, ',') }

// The tax on the whole income, by the bands of one period. It's none if there are no such bands.
pub data Comparison { period: Period, before: Money?, after: Money? }

spec fn has_bands(entry: Entry?) -> Bool { entry is some(found) and found.value is :bands(_) }

// Whether `tax` is what the entry's bands charge this taxpayer, or none if it has no bands.
spec fn Taxpayer.owes(self, entry: Entry?, tax: Money?) -> Bool {
  if entry is some(found) and found.value is :bands(bands) {
    tax is some(amount) and bands.charges(@income, amount)
  } else {
    tax is none
  }
}

// Whether the comparison is right, on each of its days, about what the piece does to this taxpayer.
spec fn Taxpayer.is_shown(self, before: Table, piece: Piece, comparison: Comparison) -> Bool {
  @owes(piece.entry, comparison.after) and every day: Day {
    if comparison.period.has(day) {
      piece.defines(@tax, day) and @owes(before.on(@tax, day), comparison.before)
    }
  }
}

// Whether each of the piece's days is compared, if the taxpayer has bands then, before or after.
spec fn Taxpayer.is_covered(self, before: Table, piece: Piece, comparisons: [Comparison]) -> Bool {
  every day: Day {
    if piece.defines(@tax, day) and (has_bands(before.on(@tax, day)) or has_bands(piece.entry)) {
      comparisons.any(comparison => comparison.period.has(day))
    }
  }
}

// Compares the tax in each period in which the pieces change the taxpayer's bands.
pub fn Taxpayer.compare(self, before: Table, pieces: [Piece]) -> List<Comparison> {
  claim every comparison in result {
    any piece in pieces { @is_shown(before, piece, comparison) }
  }

  // There's no comparison where there are no bands, which would hide a sample's mistaken name.
  claim every comparison in result {
    comparison.before is not none or comparison.after is not none
  }

  // No day on which the bands change is left out.
  claim every piece in pieces { @is_covered(before, piece, result) }

  var comparisons = List<Comparison>()
  for at, piece in pieces {
    // The earlier pieces stay covered. Saying so spares the prover a long search.
    invariant every done in pieces[..at] { @is_covered(before, done, comparisons) }

    if piece.name != @tax { continue }
    periods = before.cut(@tax, piece.period)
    for index, period in periods {
      invariant every done in pieces[..at] { @is_covered(before, done, comparisons) }
      invariant every done in periods[..index] {
        if has_bands(before.on(@tax, done.first)) or has_bands(piece.entry) {
          comparisons.any(comparison => comparison.period == done)
        }
      }

      was = if before.on(@tax, period.first) is some(entry) { @tax_under(entry) } else { none }
      now = @tax_under(piece.entry)
      if was is none and now is none { continue }
      comparisons.push(Comparison { period, before: was, after: now })
    }
  }

  comparisons
}

fn Taxpayer.tax_under(self, entry: Entry) -> Money? {
  claim @owes(entry, result) and (result is not none) == has_bands(entry)

  if entry.value is :bands(bands) { bands.tax_on(@income) } else { none }
}

pub fn Taxpayer.has_bands_in(self, current: Table) -> Bool {
  entries = current.timelines.get(@tax) else return false
  entries.spans.any(span => span.item.value is :bands(_))
}
