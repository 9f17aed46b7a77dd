// Gets an amendment onto the registry, while colleagues publish theirs and calls fail.
import error
import ./amendment { Amendment }
import ./history { History, Revision }
import ./rebase { Plan }
import ./registry { Registry }

// The commit may have taken effect, or may yet.
pub data InDoubt { cause: error.Error }

// Returns the plan that was carried out. `published` is kept up to date as far as that plan needed.
pub fn publish(remote: Registry, edit published: History, amendment: Amendment) -> Plan {
  // What's committed is what was last planned for this amendment, and its staging has succeeded.
  claim before Registry.commit(_, revision, _) {
    last rebase.plan(_, amendment) returned :publish(planned) and identical(planned, revision)
  }

  claim before Registry.commit(_, revision, parts) {
    last Registry.stage(_, revision) returned parts
  }

  // This only repeats when a colleague has published, so it needs no limit.
  loop {
    plan = rebase.plan(published, amendment)
    :publish(revision) = plan else return plan
    parts = remote.stage(revision)
    remote.commit(revision, parts) catch cause {
      if not was_committed(remote, edit published, revision, cause) { continue }
    }

    return plan
  }
}

// After a commit has failed, this finds out who got its number: true if we did after all, and false
// if a colleague did. While the number is free, a commit that was lost on the way could still land.
fn was_committed(
  remote: Registry,
  edit published: History,
  revision: Revision,
  cause: error.Error,
) -> Bool {
  remote.catch_up(edit published) catch later {
    if cause.had_no_effect() { fail later }
    fail InDoubt { cause }
  }

  if published.revisions.get(revision.number - 1) is some(taken) { return taken == revision }
  if cause.had_no_effect() { fail cause }
  fail InDoubt { cause }
}
