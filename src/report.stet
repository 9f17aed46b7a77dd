// What the commands print. Each function returns lines.
import unicode
import ./amendment { Draft }
import ./bands { Money }
import ./calendar { Day }
import ./history { History, Revision }
import ./overlaps { Overlap }
import ./rebase { Plan, Review }
import ./samples { Comparison, Taxpayer }
import ./tables { Entry, Piece, Table }

fn describe(entry: Entry) -> Text {
  if entry.formula.spells(entry.value) {
    "{entry.formula}"
  } else {
    "{entry.value} = {entry.formula}"
  }
}

// Lists every span of every value, or only those in force on `day`.
pub fn whole_table(current: Table, day: Day?) -> List<Text> {
  var rows = List<List<Text>>()
  for name in current.timelines.keys().sorted() {
    for span in current.timelines[name].spans {
      if day is some(wanted) and not span.period.has(wanted) { continue }
      rows.push([name, "{span.period}", describe(span.item)])
    }
  }

  if rows.is_empty() { return ["No values are defined."] }
  in_columns(rows, [])
}

fn in_columns(rows: [List<Text>], alignments: [unicode.Align]) -> List<Text> {
  unicode.format_table(rows, alignments).lines().map(line => Text(line))
}

pub fn revisions(published: History) -> List<Text> {
  if published.revisions.is_empty() { return ["Nothing has been published."] }
  published.revisions.flat_map(revision_details)
}

fn revision_details(revision: Revision) -> List<Text> {
  Revision { number, fingerprint, amendment, .. } = revision
  ["Revision {number}, by {amendment.author}: {amendment.reason}", "  fingerprint {fingerprint}"]
    + amendment.changes.map(change => "  {change}")
}

// Returns the amendment as a file, with a line for each change.
pub fn written_out(draft: Draft) -> List<Text> {
  ["author: {draft.author}", "reason: {draft.reason}", "base: {draft.base}"]
    + draft.lines.map(line => "{line}")
}

// Shows what the plan changes. `verb` says what has become of it, if it has a new revision.
pub fn plan(published: History, decided: Plan, taxpayers: [Taxpayer], verb: Str) -> List<Text> {
  match decided {
    :publish(revision) => effects(published, revision, taxpayers, verb)
    :already_published(revision) => effects(published, revision, taxpayers, "Already published")
    :changes_nothing => ["The table already says this, so there's nothing to publish."]
  }
}

fn effects(published: History, revision: Revision, taxpayers: [Taxpayer], verb: Str) -> List<Text> {
  parent = revision.number - 1
  before = published.table_at(parent)
  var lines = changes(before, revision.pieces)
  if not taxpayers.is_empty() {
    lines.push("")
    lines.append(sample_results(before, revision.pieces, taxpayers))
  }

  base = revision.amendment.base
  rebased = if parent == base { "" } else { ", rebased from {base} onto {parent}" }
  lines + ["", "{verb} as revision {revision.number}{rebased}."]
}

// Sets each piece beside what it replaces.
fn changes(before: Table, pieces: [Piece]) -> List<Text> {
  var lines = List<Text>()
  for piece in pieces {
    for period in before.cut(piece.name, piece.period) {
      was = before.on(piece.name, period.first).map(entry => describe(entry)) else "not defined"
      lines.append(["{piece.name} {period}", "  was {was}", "  now {describe(piece.entry)}"])
    }
  }

  lines
}

fn sample_results(before: Table, pieces: [Piece], taxpayers: [Taxpayer]) -> List<Text> {
  var rows: List<List<Text>> = [
    ["Taxpayer", "Tax", "Income", "Period", "Before", "After", "Change"],
  ]
  for taxpayer in taxpayers {
    who: List<Text> = [taxpayer.name, taxpayer.tax, "{taxpayer.income}"]
    comparisons = taxpayer.compare(before, pieces)
    for comparison in comparisons { rows.push(who + comparison_cells(comparison)) }
    if comparisons.is_empty() {
      rows.push(
        who + [if taxpayer.has_bands_in(before) { "not affected" } else { "no such set of bands" }]
      )
    }
  }

  in_columns(rows, [:left, :left, :right, :left, :right, :right, :right])
}

fn comparison_cells(comparison: Comparison) -> List<Text> {
  Comparison { period, before, after } = comparison
  change = if before is some(was) and after is some(now) { signed(now - was) } else { "-" }
  ["{period}", before?.text() else "-", after?.text() else "-", change]
}

fn signed(change: Money) -> Text {
  if change > 0 { "+{change}" } else { "{change}" }
}

pub fn review(reason: Review) -> List<Text> {
  details = match reason {
    :overlaps(overlaps, to_review) => overlaps.flat_map(overlap_details) + new_base(to_review)
    :breaks_a_rule(problem) => ["It fits its base, but not the revisions since: {problem}"]
  }

  ["stopped for review, and nothing was published"] + details
}

fn overlap_details(overlap: Overlap) -> List<Text> {
  Overlap { ours, theirs, revision, author, period } = overlap
  [
    "{ours.name} {period} was also changed by {author}, in revision {revision}",
    "  theirs: {theirs}",
    "  yours:  {ours}",
  ]
}

// The author may move their dates or add a value, so they need to see what doesn't overlap too.
fn new_base(to_review: [Revision]) -> List<Text> {
  base = to_review.last()?.number else panic("an overlap is in a revision")
  ["A new base lets you overwrite any of these changes, so check your edits against them:"]
    + to_review.flat_map(revision_details)
    + ["Once you've agreed what should stand, edit the amendment and set its base to {base}."]
}
