// A registry that follows REGISTRY.md. It keeps each revision as JSON, and knows nothing about tax.
import codec
import json
import sha256
import server/scenarios { FakeResponse, PeerRequest, Peers }

const page_size = 2

pub shared type FakeRegistry {
  pub revisions: List<Text> = [],
  staged: Map<Text, Text> = Map(),
  racing: Text? = none,
  is_discarding: Bool = false,
  damage: (Text, Text)? = none,
  confirmation: Int? = none,
  outage: Outage? = none,
  is_down: Bool = false,
}

// The registry goes down during a commit, and a gateway answers that and every later call.
pub data Outage { is_committed: Bool, to_commit: FakeResponse, afterward: FakeResponse }

pub fn FakeRegistry.new() -> FakeRegistry { FakeRegistry {} }

pub FakeRegistry is Peers {
  fn respond(edit self, request: PeerRequest) -> FakeResponse {
    if request.header("authorization") != "Bearer placeholder-token" {
      return FakeResponse { status: 401 }
    }

    if @is_down and @outage is some(outage) { return outage.afterward }

    match request.route {
      ["GET", "revisions"] => {
        after = request.query["after"].to_int() else panic("that's a number")
        page = @revisions[min(after, @revisions.size)..].first_items(page_size)
        FakeResponse { body: json.object().raw_list("revisions", page).finish() }
      }
      ["PUT", "stages", fingerprint, part] => {
        body = if @damage.take() is some((from, to)) {
          request.body.replace(from, to)
        } else {
          request.body
        }

        @staged["{fingerprint}/{part}"] = body
        FakeResponse { status: 204 }
      }
      ["PUT", "revisions", number] if @outage is some(outage) => {
        Outage { is_committed, to_commit, .. } = copy outage
        if is_committed { _ = @commit(number, request) }
        @is_down = true
        to_commit
      }
      ["PUT", "revisions", number] => FakeResponse { status: @commit(number, request) }
      else => panic("the protocol has no such call")
    }
  }
}

fn FakeRegistry.commit(edit self, number: Str, request: PeerRequest) -> Int {
  if @racing.take() is some(revision) { @revisions.push(revision) }
  if number != "{@revisions.size + 1}" { return 409 }
  if replace(edit @is_discarding, false) {
    @staged.clear()
    return 422
  }

  fingerprint = request.text_at("fingerprint")
  var pieces = List<Text>()
  for part in 0..request.int_at("parts") {
    staged = @staged.get("{fingerprint}/{part}") else panic("every part is staged before a commit")
    pieces.push(staged.trim_prefix("[").trim_suffix("]"))
  }

  amendment = json.parse(request.body).at("amendment").json() catch _ { panic("a commit has one") }

  previous = if @revisions.last() is some(latest) { fingerprint_in(latest) } else { "" }
  contents = "{previous}\n{amendment}\n[{pieces.join(",")}]"
  if codec.hex(sha256.sha256(contents)) != fingerprint { return 422 }

  // Nothing is published twice.
  expect not @revisions.any(revision => revision.contains(amendment))
  @revisions.push(
    `{"number":`
      + number
      + `,"fingerprint":"`
      + fingerprint
      + `","amendment":`
      + amendment
      + `,"pieces":[`
      + pieces.join(",")
      + "]\}"
  )
  @confirmation.take() else 201
}

fn fingerprint_in(revision: Str) -> Text {
  json.parse(revision).at("fingerprint").text() catch _ { panic("a revision has one") }
}

// Changes the next part that's staged, as a faulty network or proxy might.
pub fn FakeRegistry.damage_next_part(edit self, from: Str, to: Str) { @damage = (from, to) }

// Holds back the latest revision, and publishes it just ahead of the next commit.
pub fn FakeRegistry.race_next_commit(edit self) { @racing = @revisions.pop() }

// Discards all that's staged, just ahead of the next commit.
pub fn FakeRegistry.discard_next_stage(edit self) { @is_discarding = true }

pub fn FakeRegistry.confirm_next_commit_with(edit self, status: Int) { @confirmation = status }

pub fn FakeRegistry.go_down_at_next_commit(edit self, outage: Outage) { @outage = outage }

pub fn FakeRegistry.come_back(edit self) {
  @outage = none
  @is_down = false
}

pub fn FakeRegistry.add(edit self, revision: Str) { @revisions.push(revision) }

// Breaks the protocol, as a bad disk or an administrator might.
pub fn FakeRegistry.tamper(edit self, number: Int, from: Str, to: Str) {
  @revisions[number - 1] = @revisions[number - 1].replace(from, to)
}
