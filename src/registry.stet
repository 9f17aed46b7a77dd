// The HTTP registry that keeps the revisions. REGISTRY.md describes its protocol.
import error
import json { Json }
import tasks
import web
import ./amendment { Amendment }
import ./history { History, Revision }
import ./tables { Piece }

pub type Registry { api: web.Client }

pub fn from_settings() -> Registry {
  api = web.from_env(url: "REGISTRY_URL", bearer: "REGISTRY_TOKEN")
  Registry { api: web.Client { ..api, timeout: 30s, retry: web.Retry {} } }
}

// This limit is REGISTRY.md's. It leaves room for the largest revision even if the registry escapes
// every character, which takes at most six bytes for one.
const max_page_bytes = 2 << 30

expect max_page_bytes > 7 * history.max_revision_bytes

// Each revision is decoded only when it's needed, so a damaged one doesn't hide those before it.
data Page is Json { revisions: List<json.RawJson> }

// Adds the revisions that `known` lacks, as far as number `last` if that's given.
pub fn Registry.catch_up(self, edit known: History, last: Int? = none) {
  claim known.extends(old known)

  while known.revisions.size != last {
    call = web.Request { max_body: max_page_bytes, decompress: true }
    page = @api.request("/revisions?after={known.revisions.size}", call).parse_json<Page>()
    if page.revisions.is_empty() { return }

    for raw in page.revisions {
      if known.revisions.size == last { return }
      known.add(decode_revision(raw) catch e {
        fail history.Damage.unreadable(known.revisions.size + 1, "{e}")
      })
    }
  }
}

data Received is Json {
  number: Int,
  fingerprint: Text,
  amendment: Amendment,
  pieces: List<json.RawJson>,
}

fn decode_revision(raw: json.RawJson) -> Revision {
  // If there's a fault, decoding it whole says which piece that's in.
  decode_by_piece(raw) catch _ { raw.decode<Revision>() }
}

// A formula takes many times its text's memory, so pieces that repeat one share it as they're read.
fn decode_by_piece(raw: json.RawJson) -> Revision {
  Received { number, fingerprint, amendment, pieces: encoded } = raw.decode<Received>()
  var pieces = List<Piece>()
  for each_piece in encoded {
    var piece = each_piece.decode<Piece>()
    if pieces.last() is some(previous) and previous.entry.formula == piece.entry.formula {
      piece.entry.formula = previous.entry.formula
    }

    pieces.push(piece)
  }

  Revision { number, fingerprint, amendment, pieces }
}

// Returns a part for each value.
fn parts_of(pieces: [Piece]) -> List<[Piece]> {
  // Joined in order, as the registry will join them, they're the pieces.
  claim identical(result.flat_map(part => copy part), pieces)

  pieces.chunks_by(piece => piece.name)
}

// Uploads the revision's pieces, which no reader sees yet, and returns how many parts they make.
pub fn Registry.stage(self, revision: Revision) -> Int {
  claim before Registry.stage_part(_, fingerprint, at, part) {
    fingerprint == revision.fingerprint
      and 0 <= at < parts_of(revision.pieces).size
      and identical(part, parts_of(revision.pieces)[at][..])
  }

  claim if succeeds {
    result == parts_of(revision.pieces).size
      and every at in 0..result { Registry.stage_part(_, _, at, _) returned _ }
  }

  claim never uses network except [Registry.stage_part]

  parts = parts_of(revision.pieces)
  _ = tasks.map_index(
    parts.size,
    max_tasks: 8,
    at => @stage_part(revision.fingerprint, at, parts[at]),
  )
  parts.size
}

fn Registry.stage_part(self, fingerprint: Str, at: Int, part: [Piece]) {
  claim before web.Client.request(_, _, call) {
    call.method == "PUT" and call.body is :json(body) and body == json.encode(part)
  }

  claim if succeeds { web.Client.request returned _ }

  call = web.Request { method: "PUT", body: :json(json.encode(part)) }
  _ = @api.request("/stages/{fingerprint}/{at}", call)
}

data Commit is Json { fingerprint: Text, amendment: Amendment, parts: Int }

// A commit wasn't answered with 201. If any try was sent, it may still have been made, since a
// gateway can answer in the registry's place.
pub data Unconfirmed { cause: error.Error, was_sent: Bool }

// Publishes the staged pieces together. The registry refuses if the revision's number is taken.
pub fn Registry.commit(self, revision: Revision, parts: Int) {
  claim before web.Client.send(_, _, call) {
    call.method == "PUT"
      and call.body is :json(sent)
      and sent == json.encode(Commit {
        fingerprint: revision.fingerprint,
        amendment: revision.amendment,
        parts,
      })
  }

  // It only succeeds if the registry says that it has added the revision.
  claim if succeeds {
    last web.SendResult.require_success returned reply and reply.status == 201
  }

  claim if fails Unconfirmed(commit) and not commit.was_sent {
    every web.Client.send(api, _, _) returned tried {
      api.retry is none and not tried.admits_sending()
    }
  }

  body =
    json.encode(Commit { fingerprint: revision.fingerprint, amendment: revision.amendment, parts })
  call = web.Request { method: "PUT", body: :json(body) }

  // The client's own retries would report a 429 and then a failed connection as never sent.
  once = web.Client { ..@api, retry: none }
  var was_sent = false
  outcome = web.with_retries(call, web.Retry { keep_last_response: true }, () => {
    tried = once.send("/revisions/{revision.number}", call)
    if tried is not :not_sent(_) | :invalid(_) { was_sent = true }
    tried
  })

  reply = outcome.require_success(call) catch cause { fail Unconfirmed { cause, was_sent } }

  // Any other success may have come from a gateway, so the history has to settle it.
  if reply.status != 201 {
    cause = error.outcome_unknown("the reply was {reply.status}, not 201", :other, :peer)
    fail Unconfirmed { cause, was_sent }
  }
}
