// These tests give each call's result in turn, for failures that begin at one exact call.
import json
import system { FakeEnv }
import web
import ./fixtures { draft, history_of }

with Env = FakeEnv {
  vars: Map.of_pairs([
    ("REGISTRY_URL", "https://registry.example"),
    ("REGISTRY_TOKEN", "placeholder-token"),
  ]),
}

const new_rate = "rate from 2026-01-01 = 1"

// Publishes a line whose staging succeeds. After `replies`, no call gets a connection.
fn publish_with(replies: [web.SendResult]) {
  unreachable = List.filled(10, web.SendResult.not_sent(:timed_out))
  var published = History.empty()
  with Http = web.FakeHttp { replies: [web.reply(204)] + replies + unreachable } {
    _ = publish(registry.from_settings(), edit published, draft("Ann", 0, new_rate))
  }
}

fn page_by(author: Str) -> web.SendResult {
  revision = history_of([new_rate], author).revisions[0]
  web.reply(200, json.object().raw_list("revisions", [json.encode(revision)]).finish())
}

test "a commit that could never be sent isn't in doubt" {
  expect publish_with([]) fails error.Error { .. }
}

test "if reading breaks off after a refusal, only a colleague's revision removes the doubt" {
  expect publish_with([web.reply(409), page_by("Bob")]) fails error.Error { .. }
  expect publish_with([web.reply(409), page_by("Ann")]) fails InDoubt { .. }
  expect publish_with([web.reply(409)]) fails InDoubt { .. }
}
