// `expand`, which needs no registry.
import server/scenarios { CommandResult, run_command, write_file }
import ./harness { failed, printed, without_registry }

with scenarios

// Runs `expand`, with no registry and no settings.
fn expect_file_expanded(text: Str, expected: CommandResult) {
  without_registry(() => {
    write_file("a.txt", text)
    expect run_command("expand a.txt") == expected
  })
}

const headings = "author: Ann Lee\nreason: Budget\nbase: 1\n"

fn expect_expanded(lines: Str, expanded: Str) {
  expect_file_expanded("{headings}{lines}", printed("{headings}{expanded}"))
}

// The first of `lines` is the file's line 4.
fn expect_mistake(lines: Str, message: Str) {
  expect_file_expanded("{headings}{lines}", failed(2, "a.txt: {message}"))
}

test "an amendment is expanded in the file's order, after its headings" {
  text = """
    base: 1
    reason: Uprating
    author: Ann Lee

    # By September's index.
    allowance from 2027-04-06 yearly until 2029 = round_up(allowance on 2027-04-05 * cpi on 2026-09-01 / cpi on 2025-09-01, 10)
    basic_rate from 2027-04-06 = 21%
    """
  expect_file_expanded(text, printed("""
    author: Ann Lee
    reason: Uprating
    base: 1
    allowance from 2027-04-06 to 2028-04-05 = round_up(allowance on 2027-04-05 * cpi on 2026-09-01 / cpi on 2025-09-01, 10)
    allowance from 2028-04-06 to 2029-04-05 = round_up(allowance on 2028-04-05 * cpi on 2027-09-01 / cpi on 2026-09-01, 10)
    allowance from 2029-04-06 = round_up(allowance on 2029-04-05 * cpi on 2028-09-01 / cpi on 2027-09-01, 10)
    basic_rate from 2027-04-06 = 21%
    """))
}

test "expanding moves a formula's dates, and leaves the rest as it's written" {
  lines = """
    duty from 2027-03-01 to 2029-03-01 yearly until 2029 = duty on 2027-02-28*102%  + 2027 - on
    yearly from 2027-01-01 yearly until 2027 = on on 2027-01-01
    """
  expect_expanded(lines, """
    duty from 2027-03-01 to 2028-02-29 = duty on 2027-02-28*102%  + 2027 - on
    duty from 2028-03-01 to 2029-02-28 = duty on 2028-02-28*102%  + 2027 - on
    duty from 2029-03-01 to 2029-03-01 = duty on 2029-02-28*102%  + 2027 - on
    yearly from 2027-01-01 = on on 2027-01-01
    """)
}

test "a line that reads a later day isn't expanded" {
  lines = """
    relief from 2028-03-01 = allowance on 2028-02-29
    allowance from 2027-04-06 = 12000 * cpi on 2027-04-07
    """
  expect_mistake(lines, "line 5: it uses cpi on 2027-04-07, which is after its own first day")
}

test "a line that defines a yearly line's days again isn't expanded" {
  lines = """
    allowance from 2027-04-06 yearly until 2029 = allowance on 2027-04-05 + 100
    duty from 2028-03-01 = 5
    allowance from 2035-01-01 to 2035-12-31 = 15000
    """
  expect_mistake(lines, "line 6: line 4 already defines allowance on some of these days")
}

test "expanding prints `to next` in place of an end, and `next` is still a name" {
  lines = """
    allowance from 2026-10-01  to  next  =  13000
    allowance from 2028-04-06 yearly until 2029 = allowance on 2028-04-05 + 100
    next from 2027-01-01 to next = next on 2026-12-31 + 1
    """
  expect_expanded(lines, """
    allowance from 2026-10-01 to next = 13000
    allowance from 2028-04-06 to 2029-04-05 = allowance on 2028-04-05 + 100
    allowance from 2029-04-06 = allowance on 2029-04-05 + 100
    next from 2027-01-01 to next = next on 2026-12-31 + 1
    """)
}

test "expanding leaves `to next` as it is, even before a line with the same formula" {
  rise = "allowance from 2027-04-06 = 13000\nallowance from 2026-10-01 to next = 13000"
  duties = """
    duty from 2026-04-06 to 2027-04-05 = 5
    duty from 2027-04-06 to 2028-04-05 = 5
    duty from 2028-04-06 = 5
    duty from 2026-01-01 to next = 5
    """
  (lines, expanded) = each(
    (rise, rise),
    ("duty from 2026-04-06 yearly until 2028 = 5\nduty from 2026-01-01 to next = 5", duties),
  )
  expect_expanded("{lines}\n", expanded)
}

test "a `to next` line that's also yearly isn't expanded" {
  lines = """
    relief from 2026-10-01 to next = 400
    allowance from 2027-04-06 to next yearly until 2029 = allowance on 2027-04-05 + 100
    """
  expect_mistake(lines, "line 5: a `to next` line can't be yearly")
}

test "a `to next` line whose first day is already defined isn't expanded" {
  lines = """
    relief from 2026-10-01 to next = 400
    allowance from 2026-04-06 to 2026-10-01 = 12000
    allowance from 2026-10-01 to next = 13000
    """
  expect_mistake(lines, "line 6: line 5 already defines allowance on some of these days")
}

test "expanding keeps tabs" {
  text = """
    author: Ann Lee
    reason: Budget\t2027
    base: 1
    allowance from 2027-04-06 yearly until 2028 = allowance on 2027-04-05\t+ 500
    """
  expect_file_expanded(text, printed("""
    author: Ann Lee
    reason: Budget\t2027
    base: 1
    allowance from 2027-04-06 to 2028-04-05 = allowance on 2027-04-05\t+ 500
    allowance from 2028-04-06 = allowance on 2028-04-05\t+ 500
    """))
}

test "expanding tidies the headings, the line endings and an end that's the last day there is" {
  text = """
    # From the spreadsheet\r
    author: Ann Lee\r
    rate from 2027-04-06 to 9999-12-31 = 21%  \r
    base: 007\r
    reason: Item #4: rates\r\n
    """
  expect_file_expanded(text, printed("""
    author: Ann Lee
    reason: Item #4: rates
    base: 7
    rate from 2027-04-06 = 21%
    """))
}

test "expanding only moves a date that follows `on`, and a `-` after that is a subtraction" {
  lines = "fee from 2027-04-06 yearly until 2028 = cpi - 2026-09-01 + cpi on 2026-09-01-1"
  expect_expanded(lines, """
    fee from 2027-04-06 to 2028-04-05 = cpi - 2026-09-01 + cpi on 2026-09-01-1
    fee from 2028-04-06 = cpi - 2026-09-01 + cpi on 2027-09-01-1
    """)
}

test "a line whose own date runs on isn't expanded" {
  lines = """
    fee from 2027-04-06 = cpi on 2027-04-06-1
    duty from 2027-04-06-1 = 5
    """
  expect_mistake(lines, "line 5: expected a date, such as 2027-04-06")
}

test "expanding calculates nothing, and a heading's word may be a name" {
  lines = """
    author from 2027-04-06 = base + 1
    base from 2027-04-06 to next = 1 / 0
    tax from 2027-04-06 = bands(5: 20%, 1: 40%)
    """
  expect_expanded(lines, lines)
}

test "expanding keeps a tab in the author, but not a right-to-left mark" {
  text = "author: Ann\tLee\nreason: Budget\u{200f} 2027\nbase: 1\nrate from 2027-04-06 = 21%"
  expect_file_expanded(text, printed(text.replace("\u{200f}", "\u{fffd}")))
}

test "a line that ends in a comment isn't expanded" {
  lines = """
    # This is a comment.
    rate from 2027-04-06 = 21% # This isn't.
    """
  expect_mistake(lines, "line 5: expected the end")
}
