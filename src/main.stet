// taxtable: publishes dated changes to tax rates and thresholds. REGISTRY_URL says where the
// registry is, and REGISTRY_TOKEN is its token.
import cli
import client
import error
import io
import printf
import ./amendment { Draft }
import ./calendar { Day }
import ./history { History }
import ./publisher
import ./rebase
import ./registry { Registry }
import ./report
import ./samples { Taxpayer }

// The registry is reached in just three ways, and only `publisher.publish` writes to it.
claim never uses network except [Registry.catch_up, Registry.stage, Registry.commit]
claim never uses Registry.stage except [publisher.publish]
claim never uses Registry.commit except [publisher.publish]

// Nothing is staged, and so nothing is committed, that's too large to read back.
claim before Registry.stage(_, revision) {
  history.size_in_bytes(revision.amendment, revision.pieces) <= history.max_revision_bytes
}

// Publishes dated changes to tax rates and thresholds, on the registry at $REGISTRY_URL.
type Command is cli.Cli =
  | preview(Proposal)            // show what an amendment would change
  | publish(Proposal)            // publish an amendment
  | expand(amendment: cli.File)  // print an amendment, with its yearly lines written out
  | show(Show)                   // print the table
  | history                      // list the revisions

data Proposal {
  amendment: cli.File,
  samples: cli.File?,  // a CSV file of taxpayers, with the columns name, tax and income
}

Proposal is cli.Cli { amendment as "AMENDMENT" }

data Show {
  revision: Size?,  // as it stood at this revision, and not the latest
  on: Day?,         // only what's in force on this date
}

Show is cli.Cli { on as "--on DATE" }

table Trouble  | exit_code: u8 {
  refused      | 1
  bad_input    | 2
  needs_review | 3
  unavailable  | 4
  in_doubt     | 5
}

data Failure { trouble: Trouble, lines: List<Text> }

fn Failure.new(trouble: Trouble, message: Str) -> Failure { Failure { trouble, lines: [message] } }

fn in_doubt(cause: error.Error) -> Failure {
  Failure {
    trouble: :in_doubt,
    lines: [
      "the registry didn't confirm the commit: {cause.operator_message()}",
      "It may have been published. Run the same command again, which won't publish it twice.",
    ],
  }
}

fn main() -> u8 {
  command = cli.read<Command>("taxtable") catch e { return cli.report(e) }
  with Http = client.new_pool(quiet: true) {
    output = run(command) catch e {
      failure = match e {
        Failure(failure) => failure
        rebase.Refusal(refusal) => Failure(:refused, "the amendment is refused: {refusal.reason}")
        rebase.Review(reason) => Failure { trouble: :needs_review, lines: report.review(reason) }
        error.Error(cause) =>
          Failure(:unavailable, "the registry failed: {cause.operator_message()}")
        publisher.InDoubt(doubt) => in_doubt(doubt.cause)
        history.Damage(damage) => Failure(:unavailable, "the registry is damaged: {damage}")
      }

      message = Output { lines: failure.lines }
      io.print_error("taxtable: {message.printable()}")
      return failure.trouble.exit_code
    }

    Console.print(output.printable())
  }

  0
}

data Output { lines: List<Text>, keeps_tabs: Bool = false }

// Other people wrote some of the text, so it mustn't control the terminal or fake a line.
fn Output.printable(self) -> Text {
  safe = @lines.map(line => {
    if not @keeps_tabs { return printf.replace_control_chars(line) }
    line.split('\t').map(part => printf.replace_control_chars(part)).join("\t")
  })

  safe.join("\n")
}

fn run(command: Command) -> Output {
  match command {
    :preview(proposal) => Output { lines: preview(configured_registry(), proposal) }
    :publish(proposal) => Output { lines: publish(configured_registry(), proposal) }
    // Without its tabs, it wouldn't be the same amendment.
    :expand(file) => Output { lines: expand(file), keeps_tabs: true }
    :show(options) => Output { lines: show(configured_registry(), options) }
    :history => Output { lines: report.revisions(read_history(configured_registry())) }
  }
}

fn configured_registry() -> Registry {
  registry.from_settings() catch e { fail Failure(:bad_input, "{e}") }
}

fn read_history(remote: Registry, last: Int? = none) -> History {
  var published = History.empty()
  remote.catch_up(edit published, last)
  published
}

fn show(remote: Registry, options: Show) -> List<Text> {
  published = read_history(remote, options.revision)
  number = published.revisions.size
  if options.revision is some(wanted) and wanted != number {
    fail Failure(:refused, "there's no revision {wanted}, as the latest is {number}")
  }

  ["Revision {number}"] + report.whole_table(published.table_at(number), options.on)
}

fn read_input(file: cli.File) -> Text {
  io.read_text(file.path()) catch e { fail Failure(:bad_input, e.unquoted()) }
}

fn read_amendment(file: cli.File) -> Draft {
  text = read_input(file)
  amendment.parse(text) catch e { fail Failure(:bad_input, "{file.text()}: {e}") }
}

fn read_taxpayers(file: cli.File?) -> List<Taxpayer> {
  named = file else return []
  text = read_input(named)
  samples.parse(text) catch e { fail Failure(:bad_input, "{named.text()}: {e}") }
}

fn expand(file: cli.File) -> List<Text> {
  claim never uses network

  report.written_out(read_amendment(file))
}

fn preview(remote: Registry, proposal: Proposal) -> List<Text> {
  claim never uses network except [Registry.catch_up]

  proposed = read_amendment(proposal.amendment)
  taxpayers = read_taxpayers(proposal.samples)
  published = read_history(remote)
  report.plan(published, rebase.plan(published, proposed), taxpayers, "Would be published")
}

fn publish(remote: Registry, proposal: Proposal) -> List<Text> {
  proposed = read_amendment(proposal.amendment)
  taxpayers = read_taxpayers(proposal.samples)
  var published = read_history(remote)
  plan = publisher.publish(remote, edit published, proposed)
  report.plan(published, plan, taxpayers, "Published")
}
