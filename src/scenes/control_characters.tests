// Other people's text, which mustn't control the terminal.
import server/scenarios { Peers, run_command, write_file }
import ../fixtures { amendment_text, first_budget }
import ./fake_registry { FakeRegistry }
import ./harness { publish_lines, with_registry }

with scenarios, Peers = FakeRegistry()

test "a colleague's name can't control the terminal" {
  with_registry(() => {
    write_file("odd", amendment_text("Eve\u{1b}[2J", 0, first_budget))
    expect run_command("expand odd").stdout.starts_with("author: Eve\u{fffd}[2J\n")
    expect run_command("publish odd").exit_code == 0
    expect run_command("history").stdout.starts_with("Revision 1, by Eve\u{fffd}[2J: Budget\n")

    expect publish_lines("Bob", 0, first_budget).stderr
      .contains("changed by Eve\u{fffd}[2J, in revision 1\n")
  })
}

test "only expand prints a tab, and it prints no other control character" {
  with_registry(() => {
    write_file("odd", amendment_text("Eve\t\t\u{1b}\t\rLee", 0, first_budget))
    expect run_command("expand odd").stdout.starts_with("author: Eve\t\t\u{fffd}\t\u{fffd}Lee\n")
    expect run_command("publish odd").exit_code == 0
    expect run_command("history").stdout.starts_with("Revision 1, by Eve{"\u{fffd}".repeat(5)}Lee:")
  })
}
