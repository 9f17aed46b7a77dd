"""Runs the built program, $PROGRAM, against the demo's registry on $PORT."""
import contextlib
import hashlib
import json
import math
import os
import pathlib
import resource
import subprocess
import sys
import threading
import time

DEMO = pathlib.Path(__file__).resolve().parent.parent / "demo"
sys.dont_write_bytecode = True
sys.path.insert(0, str(DEMO))
from registry import Registry

registry = Registry(int(os.environ["PORT"]), "placeholder-token")
threading.Thread(target=registry.serve_forever, daemon=True).start()
os.environ["REGISTRY_URL"] = f"http://127.0.0.1:{registry.server_port}"
os.environ["REGISTRY_TOKEN"] = registry.token


def run(*arguments, exit_code=0, keep_stdout=True):
    """Returns all that the program printed, or just its errors if its output is too large to keep."""
    result = subprocess.run([os.environ["PROGRAM"], *map(str, arguments)], text=True, stderr=subprocess.PIPE,
                            stdout=subprocess.PIPE if keep_stdout else subprocess.DEVNULL)
    assert result.returncode == exit_code, (arguments, result.returncode, result.stderr)
    return (result.stdout or "") + result.stderr


@contextlib.contextmanager
def timed(job, limit_seconds=math.inf):
    """Prints how long its block took by the clock, which has to be under the limit."""
    start = time.monotonic()
    yield
    seconds = time.monotonic() - start
    print(f"{seconds:5.1f} s to {job}")
    assert seconds < limit_seconds, job


def cpu_seconds(*arguments):
    """Returns the program's own time, which a busy machine hardly changes."""
    before = resource.getrusage(resource.RUSAGE_CHILDREN)
    run(*arguments)
    after = resource.getrusage(resource.RUSAGE_CHILDREN)
    return after.ru_utime + after.ru_stime - before.ru_utime - before.ru_stime


def write_amendment(author, base, changes):
    """Returns the name of the file."""
    lines = [f"author: {author}", "reason: Test", f"base: {base}", *changes]
    pathlib.Path(author).write_text("\n".join(lines))
    return author


def add_revision(lines, reason="Test"):
    """Puts a revision straight into the registry. Each line is (name, first day, last day, number)."""
    changes, pieces = [], []
    for name, first, last, number in lines:
        days = {"name": name, "period": {"first": str(first), "last": str(last)}}
        changes.append(days | {"formula": str(number)})
        pieces.append(days | {"entry": {"formula": str(number), "value": {"amount": str(number)}}})
    base = len(registry.revisions)
    amendment = {"author": "Ann", "reason": reason, "base": base, "changes": changes}
    previous = registry.revisions[-1]["fingerprint"] if base else ""
    contents = [json.dumps(each, separators=(",", ":")) for each in (amendment, pieces)]
    fingerprint = hashlib.sha256("\n".join([previous, *contents]).encode()).hexdigest()
    registry.revisions.append(
        {"number": base + 1, "fingerprint": fingerprint, "amendment": amendment, "pieces": pieces})
