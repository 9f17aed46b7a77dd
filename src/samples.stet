// Sample taxpayers, and what an amendment does to their tax.
import csv
import ./bands { Income, Money }
import ./calendar { Period }
import ./formula { Name }
import ./tables { Entry, Piece, Table }

// `tax` names the set of bands that the income is taxed by.
pub data Taxpayer is csv.Csv { name: Text, tax: Name, income: Income }

pub fn parse(text: Str) -> List<Taxpayer> { csv.decode<Taxpayer>(text, ',') }

// The tax on the whole income, by the bands of one period. It's none if there are no such bands.
pub data Comparison { period: Period, before: Money?, after: Money? }

// Compares the tax in each period in which the pieces change the taxpayer's bands.
pub fn Taxpayer.compare(self, before: Table, pieces: [Piece]) -> List<Comparison> {
  var comparisons = List<Comparison>()
  for piece in pieces {
    if piece.name != @tax { continue }
    for period in before.cut(@tax, piece.period) {
      was = if before.on(@tax, period.first) is some(entry) { @tax_under(entry) } else { none }
      comparisons.push(Comparison { period, before: was, after: @tax_under(piece.entry) })
    }
  }

  comparisons
}

fn Taxpayer.tax_under(self, entry: Entry) -> Money? {
  if entry.value is :bands(bands) { bands.tax_on(@income) } else { none }
}

pub fn Taxpayer.has_bands_in(self, current: Table) -> Bool {
  line = current.timelines.get(@tax) else return false
  line.spans.any(span => span.item.value is :bands(_))
}
