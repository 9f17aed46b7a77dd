// What the commands print. Each function returns lines.
import unicode
import ./calendar { Day }
import ./history { History }
import ./rebase { Review }
import ./tables { Entry, Piece, Table }

fn describe(entry: Entry) -> Text {
  if entry.formula.is_plain_number() {
    "{entry.formula}"
  } else {
    "{entry.value} = {entry.formula}"
  }
}

// Lists every span of every value, or only those in force on `day`.
pub fn whole_table(current: Table, day: Day?) -> List<Text> {
  var rows = List<List<Text>>()
  for name in current.timelines.keys().sorted() {
    for span in current.timelines[name].spans {
      if day is some(wanted) and not span.period.has(wanted) { continue }
      rows.push([name, "{span.period}", describe(span.item)])
    }
  }

  if rows.is_empty() { return ["No values are defined."] }
  unicode.format_table(rows, []).lines().map(line => Text(line))
}

pub fn revisions(published: History) -> List<Text> {
  if published.revisions.is_empty() { return ["Nothing has been published."] }

  var lines = List<Text>()
  for revision in published.revisions {
    lines.push(
      "Revision {revision.number}, by {revision.amendment.author}: {revision.amendment.reason}"
    )
    lines.push("  fingerprint {revision.fingerprint}")
    for change in revision.amendment.changes { lines.push("  {change}") }
  }

  lines
}

// Sets each piece beside what it replaces.
pub fn changes(before: Table, pieces: [Piece]) -> List<Text> {
  var lines = List<Text>()
  for piece in pieces {
    for period in before.cut(piece.name, piece.period) {
      was = before.on(piece.name, period.first).map(entry => describe(entry)) else "not defined"
      lines.append(["{piece.name} {period}", "  was {was}", "  now {describe(piece.entry)}"])
    }
  }

  lines
}

pub fn review(reason: Review) -> List<Text> {
  var lines: List<Text> = ["stopped for review, and nothing was published"]
  match reason {
    :overlaps(overlaps) => for overlap in overlaps {
      lines.push(
        "{overlap.ours.name} {overlap.period} was also changed by {overlap.author}, in revision {overlap.revision}"
      )
      lines.push("  theirs: {overlap.theirs}")
      lines.push("  yours:  {overlap.ours}")
    }
    :breaks_a_rule(problem) =>
      lines.push("It fits its base, but not the revisions since: {problem}")
  }

  lines + [
    "Once you've agreed what should stand, edit the amendment and set its base to the latest revision.",
  ]
}
