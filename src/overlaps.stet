// Finds where an amendment defines a value on the same days as a revision since its base does.
import ./amendment { Amendment, Change }
import ./calendar { Day, Period }
import ./history { History, Revision }
import ./named_days { NamedDays }

// Our change and one in a later revision both define a value during `period`.
pub data Overlap { ours: Change, theirs: Change, revision: Int, author: Text, period: Period }

// Whether the two changes define the same value on some day.
spec fn collide(ours: Change, theirs: Change) -> Bool {
  ours.name == theirs.name and any day: Day { ours.period.has(day) and theirs.period.has(day) }
}

spec fn overlap(a: Amendment, b: Amendment) -> Bool {
  any ours in a.changes {
    any theirs in b.changes { collide(ours, theirs) }
  }
}

// Whether a revision since the amendment's base overlaps it.
pub spec fn is_overlapped(published: History, amendment: Amendment) -> Bool {
  any earlier in published.revisions {
    earlier.number > amendment.base and overlap(amendment, earlier.amendment)
  }
}

// Returns them in order of revision.
pub fn find(published: History, amendment: Amendment) -> List<Overlap> {
  require amendment.base <= published.revisions.size
  claim result.is_empty() == not is_overlapped(published, amendment)

  our_days = NamedDays.of(amendment.changes)
  var overlaps = List<Overlap>()
  for revision in published.revisions[amendment.base..] {
    overlaps.append(overlaps_with(amendment, our_days, revision))
  }

  overlaps
}

// A few yearly lines can stand for thousands of changes, so this doesn't compare every pair.
fn overlaps_with(amendment: Amendment, our_days: NamedDays, revision: Revision) -> List<Overlap> {
  proved require our_days.are_of(amendment.changes)
  claim result.is_empty() == not overlap(amendment, revision.amendment)

  suspects =
    revision.amendment.changes.filter(theirs => our_days.has_any(theirs.name, theirs.period))
  if suspects.is_empty() { return [] }

  by_name = suspects.group_by(theirs => theirs.name)
  var overlaps = List<Overlap>()
  for at, ours in amendment.changes {
    invariant overlaps.is_empty() == every done in amendment.changes[..at] {
      every theirs in suspects { not collide(done, theirs) }
    }

    same_name = by_name.get(ours.name) else continue
    prove every theirs in suspects { theirs.name != ours.name or same_name.has(theirs) }
    prove every theirs in same_name { suspects.has(theirs) }
    spec was_empty = overlaps.is_empty()
    for index, theirs in same_name {
      invariant overlaps.is_empty()
        == (was_empty and every done in same_name[..index] { not collide(ours, done) })

      period = shared_days(ours, theirs) else continue
      author = revision.amendment.author
      overlaps.push(Overlap { ours, theirs, revision: revision.number, author, period })
    }
  }

  overlaps
}

fn shared_days(ours: Change, theirs: Change) -> Period? {
  claim (result is not none) == collide(ours, theirs)

  if ours.name == theirs.name { ours.period.shared_with(theirs.period) } else { none }
}
