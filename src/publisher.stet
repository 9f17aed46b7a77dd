// Gets an amendment onto the registry, while colleagues publish theirs and calls fail.
import error
import ./amendment { Draft }
import ./history { History, Revision }
import ./rebase { Plan }
import ./registry { Registry, Unconfirmed }

// The commit may have taken effect, or may yet.
pub data InDoubt { cause: error.Error }

// Another revision has the number that this one was to take.
spec fn lost_its_number(revision: Revision, published: History) -> Bool {
  published.revisions.get(revision.number - 1) is some(taken) and taken != revision
}

// Returns the plan that was carried out. `published` is kept up to date as far as that plan needed.
pub fn publish(remote: Registry, edit published: History, draft: Draft) -> Plan {
  // What's committed is what was last planned for this amendment, and its staging has succeeded.
  claim before Registry.commit(_, revision, _) {
    last rebase.plan(_, draft) returned :publish(planned) and identical(planned, revision)
  }

  claim before Registry.commit(_, revision, parts) {
    last Registry.stage(_, revision) returned parts
  }

  // The plans are made from the history that was read, and what has been read since.
  claim before rebase.plan(known, _) { known.extends(old published) }

  // It reports the last plan, and a revision only if its commit was confirmed or it was read back.
  claim if succeeds {
    last rebase.plan(_, draft) returned planned and identical(planned, result)
  }

  claim if succeeds and result is :publish(revision) {
    published.revisions.has(revision)
      or any Registry.commit(_, sent, _) returned _ { identical(sent, revision) }
  }

  // Unless it reports a revision or a doubt, none of its commits has taken effect, or ever can.
  claim if not (succeeds and result is :publish(_)) and not fails InDoubt(_) {
    not Registry.commit returned _
      and every Registry.commit(_, sent, _) failed commit {
        not commit.was_sent
          or lost_its_number(sent, published)
          or (commit.cause.had_no_effect() and published.revisions.size < sent.number)
      }
  }

  // If the revisions can't be read, it doesn't take a reply's word for that.
  claim if fails and not fails InDoubt(_) and Registry.catch_up failed _ {
    every Registry.commit(_, sent, _) failed commit {
      not commit.was_sent or lost_its_number(sent, published)
    }
  }

  // This only repeats when a colleague has published, so it needs no limit.
  loop {
    invariant every Registry.commit(_, sent, _) failed _ { lost_its_number(sent, published) }

    plan = rebase.plan(published, draft)
    :publish(revision) = plan else return plan
    parts = remote.stage(revision)
    remote.commit(revision, parts) catch commit {
      if not was_committed(remote, edit published, revision, commit) { continue }
    }

    return plan
  }
}

// After a commit has failed, this finds out who got its number: true if we did after all, and false
// if a colleague did. While the number is free, a commit that was lost on the way could still land.
fn was_committed(
  remote: Registry,
  edit published: History,
  revision: Revision,
  commit: Unconfirmed,
) -> Bool {
  Unconfirmed { cause, was_sent } = commit
  remote.catch_up(edit published) catch later {
    is_theirs = published.revisions.get(revision.number - 1) is some(taken) and taken != revision
    if not was_sent or (cause.had_no_effect() and is_theirs) { fail later }
    fail InDoubt { cause }
  }

  if published.revisions.get(revision.number - 1) is some(taken) { return taken == revision }
  if cause.had_no_effect() { fail cause }
  fail InDoubt { cause }
}
