// Decides what becomes of an amendment, given all that has been published since it was written.
import ./amendment { Amendment, Draft }
import ./audit
import ./history { History, Revision }
import ./next_change { with_ends }
import ./overlaps { Overlap, is_overlapped }
import ./recalculate
import ./tables { Piece, Table }

pub type Plan = publish(Revision) | already_published(Revision) | changes_nothing

// The amendment is wrong, whatever its author's colleagues have done.
pub data Refusal { reason: Text }

// The amendment can't be combined with what has been published since its base. `to_review` has the
// revisions from there to the last that overlaps, all of which a new base will pass over.
pub type Review = overlaps(List<Overlap>, to_review: List<Revision>) | breaks_a_rule(reason: Text)

// Whether the pieces, laid over the latest table, do just what the amendment says.
pub spec fn carries_out(pieces: [Piece], amendment: Amendment, published: History) -> Bool {
  published.table_at(published.revisions.size) returns before
    and before.with_pieces(pieces) returns after
    and audit.is_amended(before, amendment.changes, after)
}

// Whether the draft can be worked out from that revision's table, with no gap left.
spec fn fits(draft: Draft, published: History, number: Int) -> Bool {
  with_ends(draft, published, number) returns amendment
    and published.table_at(number) returns before
    and recalculate.pieces_for(before, amendment.changes) returns pieces
    and before.with_pieces(pieces) returns _
}

// Whether the draft changes the latest table, by a revision that's over the limit.
spec fn is_too_large(draft: Draft, published: History) -> Bool {
  with_ends(draft, published, published.revisions.size) returns amendment
    and published.table_at(published.revisions.size) returns before
    and recalculate.pieces_for(before, amendment.changes) returns pieces
    and not pieces.is_empty()
    and history.size_in_bytes(amendment, pieces) > history.max_revision_bytes
}

// Whether the revision has the draft, with the ends from the table that it went onto.
spec fn is_own(revision: Revision, draft: Draft, published: History) -> Bool {
  draft.agrees_with(revision.amendment)
    and with_ends(draft, published, revision.number - 1) returns amendment
    and amendment == revision.amendment
}

pub fn plan(published: History, draft: Draft) -> Plan {
  claim if succeeds and result is :publish(next) {
    with_ends(draft, published, published.revisions.size) returns amendment
      and next.amendment == amendment
      and next.number == published.revisions.size + 1
  }

  // Its lines are as they were written, and those that run to the next change end there.
  claim if succeeds and result is :publish(next) {
    next_change.has_ends(next.amendment, draft, published.revisions)
  }

  claim if succeeds and result is :publish(next) {
    next_change.keeps_later_changes(next.amendment, draft, published.revisions)
  }

  // The revision is worked out from the latest table, and readers will accept it.
  claim if succeeds and result is :publish(next) {
    carries_out(next.pieces, next.amendment, published) and published.is_next(next)
  }

  claim if succeeds and result is :publish(next) {
    history.size_in_bytes(next.amendment, next.pieces) <= history.max_revision_bytes
  }

  // It only says that the amendment is published if it is, and then it always does. But a
  // `to next` line has no ends to go by if the tables are damaged.
  claim if succeeds and result is :already_published(own) {
    is_own(own, draft, published) and published.revisions.has(own)
  }

  claim if draft.base <= published.revisions.size
      and not (draft.has_to_next() and fails history.Damage(_))
      and any earlier in published.revisions { is_own(earlier, draft, published) } {
    succeeds and result is :already_published(_)
  }

  // It only says that nothing changes if the latest table already has every change.
  claim if succeeds and result is :changes_nothing {
    with_ends(draft, published, published.revisions.size) returns amendment
      and not is_overlapped(published, amendment)
      and published.table_at(published.revisions.size) returns current
      and every change in amendment.changes { audit.is_in_force(change, current) }
  }

  // Nothing is published over a change that its author hasn't seen.
  claim if succeeds and result is :publish(next) {
    next.amendment.base == draft.base and not is_overlapped(published, next.amendment)
  }

  // Nothing is published twice. A `to next` line relies on each revision coming after its base.
  claim if succeeds and result is :publish(next) {
    next.amendment.base < next.number and every earlier in published.revisions {
      earlier.amendment != next.amendment
        or (draft.has_to_next() and earlier.number <= earlier.amendment.base)
    }
  }

  // A change to other dates or values is never taken for an overlap.
  claim if fails Review(:overlaps(_, _)) {
    with_ends(draft, published, published.revisions.size) returns amendment
      and is_overlapped(published, amendment)
  }

  // An overlap always stops for review, and an amendment that fits and has none always goes ahead,
  // unless it's too large.
  claim if draft.base <= published.revisions.size
      and not (draft.has_to_next() and fails history.Damage(_))
      and (every earlier in published.revisions { not is_own(earlier, draft, published) })
      and with_ends(draft, published, published.revisions.size) returns amendment {
    if is_overlapped(published, amendment) {
      fails Review(:overlaps(_, _))
    } else {
      succeeds
        == (fits(draft, published, published.revisions.size) and not is_too_large(draft, published))
    }
  }

  // A colleague is only blamed for a broken rule if the amendment fits its own base.
  claim if fails Review(:breaks_a_rule(_)) { fits(draft, published, draft.base) }

  latest = published.revisions.size
  if draft.base > latest {
    fail Refusal { reason: "its base is {draft.base}, but the latest revision is {latest}" }
  }

  // This comes first, or an amendment that's run again would overlap with itself.
  if find_own(published, draft) is some(own) { return :already_published(own) }

  amendment = with_ends(draft, published, latest)
  found = overlaps.find(published, amendment)
  if found.last() is some(newest) {
    to_review = copy published.revisions[amendment.base..newest.revision]
    fail Review.overlaps(found, to_review)
  }

  pieces = checked_pieces(published.table_at(latest), amendment) catch Refusal(refusal) {
    // If it's wrong on its own base too, then it's refused for that, and no colleague is involved.
    _ = checked_pieces(published.table_at(draft.base), with_ends(draft, published, draft.base))
    fail Review.breaks_a_rule(refusal.reason)
  }

  if pieces.is_empty() { return :changes_nothing }

  size = history.size_in_bytes(amendment, pieces)
  if size > history.max_revision_bytes { fail too_large(size) }
  :publish(published.next(amendment, pieces))
}

fn too_large(size: Int) -> Refusal {
  limit = history.max_revision_bytes
  Refusal {
    reason: "its revision would be {size.with_commas()} bytes, "
      + "and the limit is {limit >> 20} MiB ({limit.with_commas()} bytes)",
  }
}

// The next change may have moved since an earlier run, even by that run's own revision.
fn find_own(published: History, draft: Draft) -> Revision? {
  claim if succeeds and result is some(own) {
    is_own(own, draft, published) and published.revisions.has(own)
  }

  claim if succeeds and result is none {
    every revision in published.revisions { not is_own(revision, draft, published) }
  }

  claim succeeds or draft.has_to_next()

  for revision in published.revisions {
    // This spares building the table before every revision.
    if not draft.could_become(revision.amendment) { continue }
    if revision.amendment == with_ends(draft, published, revision.number - 1) { return revision }
  }

  none
}

// Returns the amendment's pieces, once they're known to splice into the table without a gap, and to
// do just what the amendment says.
fn checked_pieces(before: Table, amendment: Amendment) -> List<Piece> {
  claim if succeeds {
    before.with_pieces(result) returns after and audit.is_amended(before, amendment.changes, after)
  }

  pieces = recalculate.pieces_for(before, amendment.changes) catch problem {
    fail Refusal { reason: "{problem}" }
  }

  after = before.with_pieces(pieces) catch gap { fail Refusal { reason: "{gap}" } }
  audit.check(before, amendment.changes, after) catch flaw {
    panic("the amendment was worked out wrongly, so it can't be published: {flaw}")
  }

  pieces
}
