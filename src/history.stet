// Every revision that has been published, and the tables that they add up to.
import codec
import json { Json }
import sha256
import ./amendment { Amendment }
import ./tables { Piece, Table }

// The pieces are kept with their results, so reading an old table calculates nothing again.
pub data Revision { number: Int, fingerprint: Text, amendment: Amendment, pieces: List<Piece> }

pub Revision is Json { is_saved = true }

pub type History { pub readonly revisions: List<Revision> = [] }
  // Revisions are numbered from 1.
  claim every at, revision in @revisions { revision.number == at + 1 }
  // They're only ever added at the end.
  claim every method {
    @revisions.size >= old @revisions.size
      and identical(@revisions[..old @revisions.size], (old @revisions)[..])
  }

pub fn History.empty() -> History { History {} }

// The registry has something that this program wouldn't have published.
pub type Damage = missing(Int) | unreadable(Int, reason: Text) | altered(Int) | gap(Int, tables.Gap)

pub Damage is Shown {
  fn text(self) -> Text {
    match self {
      :missing(number) => "revision {number} is missing or out of order"
      :unreadable(number, reason) => "revision {number} can't be read: {reason}"
      :altered(number) => "revision {number} doesn't match its fingerprint"
      :gap(number, gap) => "after revision {number}, {gap}"
    }
  }
}

// A fingerprint covers the one before it, and so all of history. Old revisions are checked by this
// too, so the JSON of an amendment and its pieces can never change.
fn History.next_fingerprint(self, amendment: Amendment, pieces: [Piece]) -> Text {
  previous = @revisions.last()?.fingerprint else ""
  codec.hex(sha256.sha256("{previous}\n{json.encode(amendment)}\n{json.encode(pieces)}"))
}

// Returns the revision that would come next, without adding it.
pub fn History.next(self, amendment: Amendment, take pieces: List<Piece>) -> Revision {
  fingerprint = @next_fingerprint(amendment, pieces)
  Revision { number: @revisions.size + 1, fingerprint, amendment, pieces }
}

pub fn History.add(edit self, take revision: Revision) {
  number = @revisions.size + 1
  if revision.number != number { fail Damage.missing(number) }
  if revision.fingerprint != @next_fingerprint(revision.amendment, revision.pieces) {
    fail Damage.altered(number)
  }

  @revisions.push(revision)
}

// Returns the table as it stood once revision `number` was published. At 0 it's empty.
pub fn History.table_at(self, number: Int) -> Table {
  require 0 <= number <= @revisions.size

  var current = Table.empty()
  for revision in @revisions[..number] {
    current = current.with_pieces(revision.pieces) catch gap {
      fail Damage.gap(revision.number, gap)
    }
  }

  current
}
