// A registry that follows REGISTRY.md. It keeps each revision as JSON, and knows nothing about tax.
import json
import server/scenarios { FakeResponse, PeerRequest, Peers }

const page_size = 2

pub shared type FakeRegistry { pub revisions: List<Text> = [] }

pub FakeRegistry is Peers {
  fn respond(edit self, request: PeerRequest) -> FakeResponse {
    if request.header("authorization") != "Bearer placeholder-token" {
      return FakeResponse { status: 401 }
    }

    match request.route {
      ["GET", "revisions"] => {
        after = request.query["after"].to_int() else panic("that's a number")
        page = @revisions[min(after, @revisions.size)..].first_items(page_size)
        FakeResponse { body: json.object().raw_list("revisions", page).finish() }
      }
      else => panic("the protocol has no such call")
    }
  }
}

pub fn FakeRegistry.add(edit self, revision: Str) { @revisions.push(revision) }

// Breaks the protocol, as a bad disk or an administrator might.
pub fn FakeRegistry.tamper(edit self, number: Int, from: Str, to: Str) {
  @revisions[number - 1] = @revisions[number - 1].replace(from, to)
}
