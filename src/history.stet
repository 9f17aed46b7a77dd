// Every revision that has been published, and the tables that they add up to.
import codec
import json { Json }
import sha256
import ./amendment { Amendment }
import ./calendar { Day }
import ./coverage { Coverage }
import ./formula { Name }
import ./tables { Entry, Piece, Table }

// The pieces are kept with their results, so reading an old table calculates nothing again.
pub data Revision { number: Int, fingerprint: Text, amendment: Amendment, pieces: List<Piece> }

pub Revision is Json { is_saved = true }

// The largest revision that may be published. Older ones may be larger, and are still read.
pub const max_revision_bytes = 256 << 20

// Returns the size of a revision's amendment and pieces as JSON, without holding it all at once.
pub fn size_in_bytes(amendment: Amendment, pieces: [Piece]) -> Int {
  punctuation = max(pieces.size + 1, 2)
  json.encode(amendment).size + pieces.sum(piece => json.encode(piece).size) + punctuation
}

pub type History { pub readonly revisions: List<Revision> = [] }
  // Revisions are numbered from 1.
  claim every at, revision in @revisions { revision.number == at + 1 }
  // Each matches its fingerprint.
  claim every at, revision in @revisions { is_sealed(revision, @revisions[..at]) }
  // They're only ever added at the end.
  claim every method {
    @revisions.size >= old @revisions.size
      and identical(@revisions[..old @revisions.size], (old @revisions)[..])
  }

pub fn History.empty() -> History { History {} }

// The registry has something that this program wouldn't have published.
pub type Damage = missing(Int) | unreadable(Int, reason: Text) | altered(Int) | gap(Int, tables.Gap)

pub Damage is Shown {
  fn text(self) -> Text {
    match self {
      :missing(number) => "revision {number} is missing or out of order"
      :unreadable(number, reason) => "revision {number} can't be read: {reason}"
      :altered(number) => "revision {number} doesn't match its fingerprint"
      :gap(number, gap) => "after revision {number}, {gap}"
    }
  }
}

// A fingerprint covers the one before it, and so all of history. Old revisions are checked by this
// too, so the JSON of an amendment and its pieces can never change.
fn fingerprint_after(previous: Str, amendment: Amendment, pieces: [Piece]) -> Text {
  codec.hex(sha256.sha256("{previous}\n{json.encode(amendment)}\n{json.encode(pieces)}"))
}

fn History.next_fingerprint(self, amendment: Amendment, pieces: [Piece]) -> Text {
  fingerprint_after(@revisions.last()?.fingerprint else "", amendment, pieces)
}

// Whether the revision's fingerprint covers its own contents and the last fingerprint in `earlier`.
pub spec fn is_sealed(revision: Revision, earlier: [Revision]) -> Bool {
  previous: Str = if earlier.is_empty() { "" } else { earlier[earlier.size - 1].fingerprint }
  revision.fingerprint == fingerprint_after(previous, revision.amendment, revision.pieces)
}

pub spec fn History.is_next(self, revision: Revision) -> Bool {
  revision.number == @revisions.size + 1 and is_sealed(revision, @revisions)
}

// Returns the revision that would come next, without adding it.
pub fn History.next(self, amendment: Amendment, take pieces: List<Piece>) -> Revision {
  claim @is_next(result)
  claim identical(result.amendment, amendment) and identical(result.pieces, old pieces)

  fingerprint = @next_fingerprint(amendment, pieces)
  Revision { number: @revisions.size + 1, fingerprint, amendment, pieces }
}

pub fn History.add(edit self, take revision: Revision) {
  claim succeeds == (old self).is_next(old revision)
  claim identical(
    @revisions,
    if succeeds { old @revisions + [old revision] } else { old @revisions },
  )

  number = @revisions.size + 1
  if revision.number != number { fail Damage.missing(number) }
  if revision.fingerprint != @next_fingerprint(revision.amendment, revision.pieces) {
    fail Damage.altered(number)
  }

  @revisions.push(revision)
}

// A value's entry on a day, once each revision's pieces are laid over those before it.
pub spec fn entry_after(revisions: [Revision], name: Name, day: Day) -> Entry? {
  latest = revisions.last() else return none
  tables.laid_over(
    entry_after(revisions[..revisions.size - 1], name, day),
    latest.pieces,
    name,
    day,
  )
}

// The last revision that has a line for the value on that day. Recalculating isn't defining.
pub spec fn defined_by(revisions: [Revision], name: Name, day: Day) -> Int? {
  latest = revisions.last() else return none
  if any change in latest.amendment.changes { change.defines(name, day) } { return latest.number }
  defined_by(revisions[..revisions.size - 1], name, day)
}

// Whether the table has just what the revisions published.
pub spec fn adds_up_to(revisions: [Revision], current: Table) -> Bool {
  every name: Name {
    every day: Day {
      identical(current.on(name, day), entry_after(revisions, name, day))
    }
  }
}

// Returns the table as it stood once revision `number` was published. At 0 it's empty.
pub fn History.table_at(self, number: Int) -> Table {
  require 0 <= number <= @revisions.size
  claim if succeeds { adds_up_to(@revisions[..number], result) }

  replay(@revisions[..number])
}

spec fn leaves_gap(revisions: [Revision], gap: tables.Gap) -> Bool {
  gap.period.is_gap_in(day => entry_after(revisions, gap.name, day) is not none)
}

// A table for each revision in turn would take too long, so this lays all of their pieces at once.
fn replay(revisions: [Revision]) -> Table {
  claim if succeeds { adds_up_to(revisions, result) }
  claim if fails Damage(:gap(_, gap)) {
    any at in 0..revisions.size { leaves_gap(revisions[..at + 1], gap) }
  }

  var covered = Coverage.empty(), pieces = List<Piece>()
  for at, revision in revisions {
    invariant every name: Name {
      every day: Day {
        identical(
          tables.laid_over(none, pieces, name, day),
          entry_after(revisions[..at], name, day),
        )
      }
    }

    invariant every name: Name {
      every day: Day {
        covered.has(name, day) == (entry_after(revisions[..at], name, day) is not none)
      }
    }

    covered.add(revision.pieces) catch gap { fail Damage.gap(revision.number, gap) }

    proof tables.laid_in_turn(pieces, revision.pieces)
    pieces.extend(revision.pieces)
  }

  Table.empty().with_pieces(pieces) catch _ { panic("the last revision left no gap") }
}

// Whether this has all the revisions of `earlier`, unchanged, and perhaps more after them.
pub spec fn History.extends(self, earlier: History) -> Bool {
  earlier.revisions.size <= @revisions.size
    and identical(@revisions[..earlier.revisions.size], earlier.revisions[..])
}

// A table that could be read once is read the same, whatever has been published since.
pub proof fn reads_back_unchanged(earlier: History, later: History, number: Int) {
  require later.extends(earlier), 0 <= number <= earlier.revisions.size
  claim if earlier.table_at(number) returns was { identical(later.table_at(number), was) }

  prove identical(later.revisions[..number], earlier.revisions[..number])
}

// Readers of a revision get the table before it with its pieces spliced in, which is the table that
// was checked before the commit.
pub proof fn readers_get_the_pieces(published: History, number: Int) {
  require 1 <= number <= published.revisions.size
  claim if published.table_at(number - 1) returns before
      and published.table_at(number) returns after {
    tables.is_spliced(before, published.revisions[number - 1].pieces, after)
  }
}
