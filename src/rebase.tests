import json
import random
import ./fixtures { day, draft, first_budget, history_of, period, publish }
import ./formula
import ./model { Edit, Model, Rule, Slot }

// Returns the first budget, and then a change by Bob.
fn after_bob(changes: Str) -> History {
  var published = history_of([first_budget])
  publish(edit published, draft("Bob", 1, changes))
  published
}

fn latest_value(published: History, name: formula.Name, date: Str) -> Text? {
  published.table_at(published.revisions.size).on(name, day(date)).map(entry => "{entry.value}")
}

test "a change to another value is rebased, and what both feed is calculated from both" {
  var published = after_bob("band_width from 2027-01-01 = 35000")
  publish(edit published, draft("Ann", 1, "allowance from 2027-01-01 = 11000"))
  expect latest_value(published, "higher_threshold", "2027-01-01") == "46000"
}

test "a change to other dates is rebased" {
  var published = after_bob("allowance from 2027-01-01 = 12000")
  publish(edit published, draft("Ann", 1, "allowance from 2026-01-01 to 2026-12-31 = 11000"))
  expect latest_value(published, "allowance", "2026-12-31") == "11000"
  expect latest_value(published, "allowance", "2027-01-01") == "12000"
}

test "a rebased change reaches a value that a colleague has just added" {
  var published = after_bob("credit from 2026-01-01 = allowance / 10")
  publish(edit published, draft("Ann", 1, "allowance from 2027-01-01 = 11000"))
  expect latest_value(published, "credit", "2027-01-01") == "1100"
}

test "a correction and an uprating that reads it are rebased in either order" {
  correction = "allowance from 2026-12-01 to 2026-12-31 = 11000"
  uprating = "allowance from 2027-01-01 = allowance on 2026-12-31 * 110%"
  (bobs, anns) = each((correction, uprating), (uprating, correction))
  var published = after_bob(bobs)
  publish(edit published, draft("Ann", 1, anns))
  expect latest_value(published, "higher_threshold", "2027-01-01") == "42100"
}

test "a correction and an uprating that only break a rule together stop for review" {
  correction = "band_width from 2026-12-01 to 2026-12-31 = 5000"
  uprating = "band_width from 2027-01-01 = band_width on 2026-12-31 - 5000"
  (bobs, anns) = each((correction, uprating), (uprating, correction))
  expect plan(after_bob(bobs), draft("Ann", 1, anns)) fails Review.breaks_a_rule(_)
}

test "one shared day stops for review, whoever wrote it and even if they agree" {
  published = after_bob("allowance from 2027-01-01 = 12000")
  changes = "allowance from 2026-01-01 to 2027-01-01 = {each(11000, 12000)}"
  _ = plan(published, draft(each("Ann", "Bob"), 1, changes)) catch Review.overlaps([only], _) {
    expect only.author == "Bob" and only.revision == 2
    expect only.period == period("2027-01-01", "2027-01-01")
    return
  }

  expect false
}

test "after a review, the author moves the base and publishes" {
  var published = after_bob("allowance from 2027-01-01 = 12000")
  publish(edit published, draft("Ann", 2, "allowance from 2026-01-01 = 11000"))
  expect latest_value(published, "allowance", "2027-01-01") == "11000"
}

test "changes that only disorder the bands together stop for review" {
  published = after_bob("higher_threshold from 2027-01-01 = 15000")
  changes = "allowance from 2026-01-01 = 20000"
  expect plan(published, draft("Ann", 1, changes)) fails Review.breaks_a_rule(_)
  expect plan(published, draft("Ann", 2, changes)) fails Refusal { .. }
}

test "an amendment that's run again is recognized, even after it has been replaced" {
  changes = "allowance from 2027-01-01 = 12000"
  var published = after_bob(changes)
  publish(edit published, draft("Ann", 2, "allowance from 2026-01-01 = 11000"))
  expect plan(published, draft("Bob", 1, changes)) == :already_published(published.revisions[1])
}

test "there's nothing to publish if the table already says so, or the base is yet to come" {
  published = after_bob("allowance from 2027-01-01 = 12000")
  expect plan(published, draft("Ann", 2, "allowance from 2028-01-01 = 12000")) == :changes_nothing
  expect plan(published, draft("Ann", 3, "allowance from 2028-01-01 = 1")) fails Refusal { .. }
}

type Month = Int where 1 <= it <= 4
type Input = allowance | band_width | higher_threshold

fn months_change(input: Input, months: (Month, Month), offset: Int) -> Text {
  (first, last) = (min(months.0, months.1), max(months.0, months.1))
  amount = if input is :allowance { 10000 } else { 30000 }
  "{input.name} from 2026-0{first}-01 to 2026-0{last}-01 = {amount + offset}"
}

test "two authors get the same table in either order, or are stopped in either order" (
  anns: (Input, (Month, Month)),
  bobs: (Input, (Month, Month)),
) {
  ann = draft("Ann", 1, months_change(anns.0, anns.1, 1))
  bob = draft("Bob", 1, months_change(bobs.0, bobs.1, 2))
  outcomes = [(ann, bob), (bob, ann)].map(((first, second)) => table_after(first, second))
  expect outcomes[0] == outcomes[1]
  if anns.0 != bobs.0 { expect outcomes[0] is not none }
}

fn table_after(first: Draft, second: Draft) -> List<Text?>? {
  var published = history_of([first_budget], "Cy")
  publish(edit published, first)
  publish(edit published, second) catch Review(_) { return none }

  dates = [1, 2, 3, 4].flat_map(month => ["2026-0{month}-01", "2026-0{month}-02"])
  dates.map(date => latest_value(published, "income_tax", date))
}

// ## Lines that run to the next change

const from_july = "allowance from 2026-07-01 to next = 11000"

test "a `to next` line that's run again is recognized, wherever the next change is by then" {
  var published = after_bob("allowance from 2027-01-01 = 12000")
  ours = draft("Ann", each(1, 2), from_july)
  publish(edit published, ours)
  expect plan(published, ours) == :already_published(published.revisions[2])

  later = each("2026-10-01 = 11500", "2027-01-01 = 11000", "2026-01-01 = 9000")
  publish(edit published, draft("Cy", 3, "allowance from {later}"))
  expect plan(published, ours) == :already_published(published.revisions[2])
}

test "a line with a typed end doesn't count as a `to next` line that would have run further" {
  var published = after_bob("allowance from 2026-07-01 to 2026-08-31 = 11000")
  ours = draft("Bob", 1, from_july)
  expect plan(published, ours) fails Review.overlaps(_, _)

  publish(edit published, draft("Cy", 2, "allowance from 2026-01-01 = 9000"))
  expect plan(published, ours) fails Review.overlaps(_, _)
}

test "a `to next` line stops for review if it would replace a change that's unseen" {
  published = after_bob(
    each(
      "allowance from 2026-07-01 = 12000",
      "allowance from 2026-06-01 to 2026-07-01 = 12000",
      "allowance from 2026-07-01 = 10000\nrelief from 2027-01-01 = 1",
    )
  )
  expect plan(published, draft("Ann", 1, from_july)) fails Review.overlaps(_, _)
  expect plan(published, draft("Ann", 2, from_july)) is :publish(_)
}

test "a `to next` line stops short of a colleague's line that only restates its formula" {
  var published = after_bob("allowance from 2027-01-01 = 10000\nrelief from 2027-01-01 = 1")
  publish(edit published, draft("Ann", each(1, 2), from_july))
  expect latest_value(published, "allowance", "2026-12-31") == "11000"
  expect latest_value(published, "allowance", "2027-01-01") == "10000"
}

test "whether a `to next` line fits its own base is judged by the end that it had there" {
  // With the end that Bob's change gives it, Ann's first line would leave a gap in her base.
  published =
    after_bob("allowance from 2025-07-01 to next = 1\nhigher_threshold from 2027-01-01 = 15000")
  changes = "allowance from 2025-01-01 to next = 2\nallowance from 2026-07-01 to next = 20000"
  expect plan(published, draft("Ann", 1, changes)) fails Review.breaks_a_rule(_)
  expect plan(published, draft("Ann", 2, changes)) fails Refusal { .. }
}

// ## A long history, against the model

type Outcome = published | rebased | repeated | no_change | overlapping | broken_together | refused
data Proposal { base: Size, edits: List<Edit>, to_next: List<Edit> = [] }

// `tables` has one for each revision, and the empty one before them.
type Record { accepted: List<Proposal> = [], tables: List<Model> = [Model {}] }

fn Record.edits_onto(self, number: Int, proposal: Proposal) -> List<Edit> {
  @tables[number].with_ends(proposal.edits, proposal.to_next)
}

fn Record.table_after(self, number: Int, proposal: Proposal) -> Model {
  @tables[number].after(@edits_onto(number, proposal))
}

fn Record.outcome_of(self, proposal: Proposal) -> Outcome {
  latest = @accepted.size
  revisions = List.filled_by(latest, at => @edits_onto(at, @accepted[at]))
  for at, earlier in revisions {
    if @accepted[at].base == proposal.base
        and model.written(earlier) == model.written(@edits_onto(at, proposal)) {
      return :repeated
    }
  }

  edits = @edits_onto(latest, proposal)
  unseen = revisions[proposal.base..].flat_map(earlier => earlier)
  if unseen.any(theirs => edits.any(ours => ours.collides(theirs))) { return :overlapping }

  after = @table_after(latest, proposal)
  if not after.is_valid() {
    fits_its_base = @table_after(proposal.base, proposal).is_valid()
    return if fits_its_base { :broken_together } else { :refused }
  }

  if after.rules == @tables[latest].rules { return :no_change }
  if proposal.base == latest { :published } else { :rebased }
}

// A revision goes by way of JSON, as it does through a registry.
fn propose(edit published: History, proposal: Proposal) -> Outcome {
  lines = "{model.written(proposal.edits)}\n{model.written_to_next(proposal.to_next)}"
  amendment = draft("Ann", proposal.base, lines)
  decided = plan(published, amendment) catch e {
    return match e {
      Refusal(_) => :refused
      Review(:overlaps(_, _)) => :overlapping
      Review(:breaks_a_rule(_)) => :broken_together
      history.Damage(damage) => panic("{damage}")
    }
  }

  match decided {
    :already_published(_) => :repeated
    :changes_nothing => :no_change
    :publish(revision) => {
      published.add(json.decode<Revision>(json.encode(revision)))
      if revision.number == proposal.base + 1 { :published } else { :rebased }
    }
  }
}

fn any_slot(edit rng: random.Rng) -> Slot { Slot.all[rng.below(Slot.all.size)] }

fn any_edit(edit rng: random.Rng) -> Edit {
  rule: Rule = match rng.below(11) {
    0 => :sum(any_slot(edit rng), any_slot(edit rng))
    1 => :third(any_slot(edit rng))
    2 => :bands(any_slot(edit rng), any_slot(edit rng), any_slot(edit rng))
    3 | 4 => :plus(any_slot(edit rng), rng.below(4))
    5 | 6 | 7 => :earlier(any_slot(edit rng), rng.below(10), none)
    8 => :earlier(any_slot(edit rng), rng.below(10), any_slot(edit rng))
    else => :fixed(rng.below(4))
  }

  Edit { slot: any_slot(edit rng), stretches: (rng.below(10), rng.below(10)), rule }
}

// Gives some of the edits a formula that their value already has, on those days or on others.
fn Record.restate_some(self, edit rng: random.Rng, edit edits: [Edit]) {
  for edit change in edits {
    rule = @tables[@accepted.size].rules.get((change.slot, rng.below(10))) else continue
    if rng.below(4) == 0 { change.rule = rule }
  }
}

// Most edits at random would be refused, so this tries a few times for some that fit their base.
fn Record.any_proposal(self, edit rng: random.Rng, has_to_next: Bool) -> Proposal {
  earlier = @accepted[rng.below(@accepted.size)]
  base = max(@accepted.size - rng.below(4), 0)
  if rng.below(10) == 0 { return earlier }
  if rng.below(10) == 0 { return Proposal { ..@accepted[@accepted.size - 1], base } }

  // An author runs a published file again, with `to next` in place of its ends.
  if has_to_next and rng.below(10) == 0 {
    return Proposal { ..earlier, edits: [], to_next: earlier.edits + earlier.to_next }
  }

  loop {
    var edits = model.without_collisions(List.filled_by(1 + rng.below(3), _ => any_edit(edit rng)))
    if has_to_next { @restate_some(edit rng, edit edits) }
    fixed = if has_to_next { rng.below(edits.size) } else { edits.size }
    proposal = Proposal { base, edits: copy edits[..fixed], to_next: copy edits[fixed..] }
    if @table_after(base, proposal).is_valid() or rng.below(30) == 0 { return proposal }
  }
}

// Returns the outcomes that came up.
fn compare_histories(seed: u64, proposals: Int, has_to_next: Bool) -> Set<Outcome> {
  var rng = random.new(seed), published = History.empty(), record = Record {}, seen = Set<Outcome>()
  var proposal = Proposal { base: 0, edits: copy model.opening[..] }
  for _ in 0..proposals {
    outcome = propose(edit published, proposal)
    expect outcome == record.outcome_of(proposal)
    seen.add(outcome)
    if outcome is :published | :rebased {
      record.tables.push(record.table_after(record.accepted.size, proposal))
      record.accepted.push(proposal)
    }

    proposal = record.any_proposal(edit rng, has_to_next)
  }

  for number, expected in record.tables { expected.expect_table(published.table_at(number)) }
  seen
}

test "authors on old bases get the model's outcomes, and every table reads back" (seed: u64) {
  _ = compare_histories(seed, 20, has_to_next: false)
}

test "`to next` lines on old bases get the model's outcomes and ends" (seed: u64) {
  _ = compare_histories(seed, 20, has_to_next: true)
}

test "a long history agrees with the model, and reaches every outcome" {
  expect compare_histories(1, 150, has_to_next: each(false, true)) == Set.of(Outcome.all)
}
