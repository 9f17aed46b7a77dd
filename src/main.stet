// taxtable: publishes dated changes to tax rates and thresholds. REGISTRY_URL says where the
// registry is, and REGISTRY_TOKEN is its token.
import cli
import client
import error
import io
import printf
import system
import ./calendar { Day }
import ./history { History }
import ./registry { Registry }
import ./report

// Publishes dated changes to tax rates and thresholds, on the registry at $REGISTRY_URL.
type Command is cli.Cli =
  | show(Show)  // print the table
  | history     // list the revisions

data Show {
  revision: Size?,  // as it stood at this revision, and not the latest
  on: Day?,         // only what's in force on this date
}

Show is cli.Cli { on as "--on DATE" }

table Trouble | exit_code: u8 {
  refused     | 1
  bad_input   | 2
  unavailable | 4
}

data Failure { trouble: Trouble, message: Text }

fn main() -> u8 {
  command = cli.read<Command>("taxtable") catch e { return cli.report(e) }
  with Http = client.new_pool(quiet: true) {
    lines = run(command) catch e {
      failure = match e {
        Failure(failure) => failure
        error.Error(cause) => Failure {
          trouble: :unavailable,
          message: "the registry failed: {cause.operator_message()}",
        }
        history.Damage(damage) => Failure {
          trouble: :unavailable,
          message: "the registry is damaged: {damage}",
        }
      }

      return io.report(
        failure.trouble.exit_code,
        "taxtable: {system.unquoted_line(failure.message)}",
      )
    }

    // Other people wrote some of this text.
    for line in lines { Console.print(printf.replace_control_chars(line)) }
  }

  0
}

// Returns the lines to print.
fn run(command: Command) -> List<Text> {
  remote = registry.from_settings() catch e { fail Failure { trouble: :bad_input, message: "{e}" } }
  match command {
    :show(options) => show(remote, options)
    :history => report.revisions(read_history(remote))
  }
}

fn read_history(remote: Registry, last: Int? = none) -> History {
  var published = History.empty()
  remote.catch_up(edit published, last)
  published
}

fn show(remote: Registry, options: Show) -> List<Text> {
  published = read_history(remote, options.revision)
  number = published.revisions.size
  if options.revision is some(wanted) and wanted != number {
    fail Failure {
      trouble: :refused,
      message: "there's no revision {wanted}, as the latest is {number}",
    }
  }

  ["Revision {number}"] + report.whole_table(published.table_at(number), options.on)
}
