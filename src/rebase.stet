// Decides what becomes of an amendment, given all that has been published since it was written.
import ./amendment { Amendment, Draft }
import ./audit
import ./history { History, Revision }
import ./next_change { with_ends }
import ./overlaps { Overlap, is_overlapped }
import ./recalculate
import ./tables { Piece, Table }

pub type Plan = publish(Revision) | already_published(Revision) | changes_nothing

// The amendment is wrong, whatever its author's colleagues have done.
pub data Refusal { reason: Text }

// The amendment can't be combined with what has been published since its base. `to_review` has the
// revisions from there to the last that overlaps, all of which a new base will pass over.
pub type Review = overlaps(List<Overlap>, to_review: List<Revision>) | breaks_a_rule(reason: Text)

// Whether the pieces, laid over the latest table, do just what the amendment says.
pub spec fn carries_out(pieces: [Piece], amendment: Amendment, published: History) -> Bool {
  published.table_at(published.revisions.size) returns before
    and before.with_pieces(pieces) returns after
    and audit.is_amended(before, amendment.changes, after)
}

// Whether the draft can be worked out from that revision's table, with no gap left.
spec fn fits(draft: Draft, published: History, number: Int) -> Bool {
  with_ends(draft, published, number) returns amendment
    and published.table_at(number) returns before
    and recalculate.pieces_for(before, amendment.changes) returns pieces
    and before.with_pieces(pieces) returns _
}

// Whether the draft changes the latest table, by a revision that's over the limit.
spec fn is_too_large(draft: Draft, published: History) -> Bool {
  with_ends(draft, published, published.revisions.size) returns amendment
    and published.table_at(published.revisions.size) returns before
    and recalculate.pieces_for(before, amendment.changes) returns pieces
    and not pieces.is_empty()
    and history.size_in_bytes(amendment, pieces) > history.max_revision_bytes
}

// Whether the revision has the draft, with the ends from the table that it went onto.
spec fn is_own(revision: Revision, draft: Draft, published: History) -> Bool {
  draft.agrees_with(revision.amendment)
    and with_ends(draft, published, revision.number - 1) returns amendment
    and amendment == revision.amendment
}

// Whether the amendment has the draft's lines, with their ends from the latest table.
spec fn has_lines_of(amendment: Amendment, draft: Draft, published: History) -> Bool {
  with_ends(draft, published, published.revisions.size) returns ended
    and amendment == ended
    and next_change.has_ends(amendment, draft, published.revisions)
    and next_change.keeps_later_changes(amendment, draft, published.revisions)
}

// Whether no revision has the amendment. A `to next` line relies on each coming after its base.
spec fn is_unpublished(amendment: Amendment, draft: Draft, published: History) -> Bool {
  every earlier in published.revisions {
    earlier.amendment != amendment
      or (draft.has_to_next() and earlier.number <= earlier.amendment.base)
  }
}

// Whether the revision comes next and after its base, and is small enough to read back.
spec fn can_follow(revision: Revision, published: History) -> Bool {
  published.is_next(revision)
    and revision.amendment.base < revision.number
    and history.size_in_bytes(revision.amendment, revision.pieces) <= history.max_revision_bytes
}

pub fn plan(published: History, draft: Draft) -> Plan {
  // The draft's base exists, and any `to next` line has undamaged tables to find its end in.
  spec can_be_judged =
    draft.base <= published.revisions.size and not (draft.has_to_next() and fails history.Damage(_))
  spec is_repeat = any earlier in published.revisions { is_own(earlier, draft, published) }

  // Publishing: it's just what the draft says, never over an unseen change, and never twice.
  claim if succeeds and result is :publish(next) {
    has_lines_of(next.amendment, draft, published)
      and carries_out(next.pieces, next.amendment, published)
      and not is_overlapped(published, next.amendment)
      and is_unpublished(next.amendment, draft, published)
      and can_follow(next, published)
  }

  // Already published: it only says so if it is, and then it always does.
  claim if succeeds and result is :already_published(own) {
    is_own(own, draft, published) and published.revisions.has(own)
  }

  claim if can_be_judged and is_repeat { succeeds and result is :already_published(_) }

  // Changing nothing: it only says so if the latest table already has every change.
  claim if succeeds and result is :changes_nothing {
    with_ends(draft, published, published.revisions.size) returns amendment
      and not is_overlapped(published, amendment)
      and published.table_at(published.revisions.size) returns current
      and every change in amendment.changes { audit.is_in_force(change, current) }
  }

  // A broken rule: a colleague is only blamed for it if the amendment fits its own base.
  claim if fails Review(:breaks_a_rule(_)) { fits(draft, published, draft.base) }

  // An overlap: a change to other dates or values is never taken for one, and one always stops.
  claim if fails Review(:overlaps(_, _)) {
    with_ends(draft, published, published.revisions.size) returns amendment
      and is_overlapped(published, amendment)
  }

  claim if can_be_judged
      and not is_repeat
      and with_ends(draft, published, published.revisions.size) returns amendment
      and is_overlapped(published, amendment) {
    fails Review(:overlaps(_, _))
  }

  // Any other amendment goes ahead exactly when it fits and isn't too large.
  claim if can_be_judged
      and not is_repeat
      and with_ends(draft, published, published.revisions.size) returns amendment
      and not is_overlapped(published, amendment) {
    succeeds
      == (fits(draft, published, published.revisions.size) and not is_too_large(draft, published))
  }

  latest = published.revisions.size
  if draft.base > latest {
    fail Refusal { reason: "its base is {draft.base}, but the latest revision is {latest}" }
  }

  // This comes first, or an amendment that's run again would overlap with itself.
  if find_own(published, draft) is some(own) { return :already_published(own) }

  amendment = with_ends(draft, published, latest)
  found = overlaps.find(published, amendment)
  if found.last() is some(newest) {
    to_review = copy published.revisions[amendment.base..newest.revision]
    fail Review.overlaps(found, to_review)
  }

  pieces = checked_pieces(published.table_at(latest), amendment) catch Refusal(refusal) {
    // If it's wrong on its own base too, then it's refused for that, and no colleague is involved.
    _ = checked_pieces(published.table_at(draft.base), with_ends(draft, published, draft.base))
    fail Review.breaks_a_rule(refusal.reason)
  }

  if pieces.is_empty() { return :changes_nothing }

  size = history.size_in_bytes(amendment, pieces)
  if size > history.max_revision_bytes { fail too_large(size) }
  :publish(published.next(amendment, pieces))
}

fn too_large(size: Int) -> Refusal {
  limit = history.max_revision_bytes
  Refusal {
    reason: "its revision would be {size.with_commas()} bytes, "
      + "and the limit is {limit >> 20} MiB ({limit.with_commas()} bytes)",
  }
}

// The next change may have moved since an earlier run, even by that run's own revision.
fn find_own(published: History, draft: Draft) -> Revision? {
  claim if succeeds and result is some(own) {
    is_own(own, draft, published) and published.revisions.has(own)
  }

  claim if succeeds and result is none {
    every revision in published.revisions { not is_own(revision, draft, published) }
  }

  claim succeeds or draft.has_to_next()

  for revision in published.revisions {
    // This spares building the table before every revision.
    if not draft.could_become(revision.amendment) { continue }
    if revision.amendment == with_ends(draft, published, revision.number - 1) { return revision }
  }

  none
}

// Returns the amendment's pieces, once they're known to splice into the table without a gap, and to
// do just what the amendment says.
fn checked_pieces(before: Table, amendment: Amendment) -> List<Piece> {
  claim if succeeds {
    before.with_pieces(result) returns after and audit.is_amended(before, amendment.changes, after)
  }

  pieces = recalculate.pieces_for(before, amendment.changes) catch problem {
    fail Refusal { reason: "{problem}" }
  }

  after = before.with_pieces(pieces) catch gap { fail Refusal { reason: "{gap}" } }
  audit.check(before, amendment.changes, after) catch flaw {
    panic("the amendment was worked out wrongly, so it can't be published: {flaw}")
  }

  pieces
}
