// The tests in this folder run the real main against a fake registry, on a simulated machine.
import json
import server/scenarios { CommandResult, Peers, peer_address, run_command, write_file }
import ../fixtures { amendment_text, history_of }
import ../main
import ./fake_registry { FakeRegistry }

with scenarios, Peers = FakeRegistry()

pub fn with_registry(scene: fn()) {
  variables: [Str] = ["REGISTRY_URL={peer_address("registry")}", "REGISTRY_TOKEN=placeholder-token"]
  scenarios.run(main.main, autostart: false, settings: variables, scene)
}

pub fn without_registry(scene: fn()) { scenarios.run(main.main, autostart: false, scene) }

// Puts revisions straight into the registry, with one amendment by Ann in each.
pub fn seed(amendments: [Str]) {
  for revision in history_of(amendments).revisions { Peers.add(json.encode(revision)) }
}

// ## Amendments

pub const demo_opening: [u8] = embed "../../demo/opening.txt"
pub const raise_allowance = "allowance from 2027-01-01 = 11000"
pub const winter_rise = "allowance from 2026-10-01 to 2027-04-05 = 13000"

pub const three_revisions: [Str] = [
  "rate from 2026-01-01 = 20%\nhalf from 2026-01-01 = rate / 2",
  "rate from 2027-01-01 = 22%",
  "rate from 2026-07-01 to 2026-12-31 = 21%",
]

// Writes an amendment to a file that has its author's name.
pub fn write(author: Str, base: Int, changes: Str) {
  write_file(author, amendment_text(author, base, changes))
}

pub fn preview_lines(author: Str, base: Int, changes: Str) -> CommandResult {
  write(author, base, changes)
  run_command("preview {author}")
}

pub fn publish_lines(author: Str, base: Int, changes: Str) -> CommandResult {
  write(author, base, changes)
  run_command("publish {author}")
}

pub fn publish_demo_opening() {
  write_file("opening", demo_opening)
  expect run_command("publish opening").exit_code == 0
}

// ## What's printed

pub fn printed(text: Str) -> CommandResult { CommandResult { stdout: "{text}\n" } }

pub fn failed(exit_code: u8, message: Str) -> CommandResult {
  CommandResult { exit_code, stderr: "taxtable: {message}\n" }
}

pub fn last_line(result: CommandResult) -> Text { result.stdout.lines().last() else "" }

// Returns what the table says of income tax in 2027.
pub fn income_tax() -> Text {
  shown = run_command("show --on 2027-06-01").stdout
  row = shown.lines().first_where(line => line.starts_with("income_tax")) else panic("it's defined")
  row.cut_text(" = ").0.split_text("  ").last() else panic("a row has cells")
}

// Returns each span of the allowance that's calculated, with its result.
pub fn allowances() -> List<Text> {
  shown = run_command("show").stdout
  rows = shown.lines().filter(line => line.starts_with("allowance") and line.contains(" = "))
  rows.map(row => row.cut_text(" = ").0.words().list()[1..].join(" "))
}
