"""Runs the built program, $PROGRAM, against the demo's registry on $PORT."""
import os
import pathlib
import subprocess
import sys
import threading

DEMO = pathlib.Path(__file__).resolve().parent.parent / "demo"
sys.dont_write_bytecode = True
sys.path.insert(0, str(DEMO))
from registry import Registry

registry = Registry(int(os.environ["PORT"]), "placeholder-token")
threading.Thread(target=registry.serve_forever, daemon=True).start()
os.environ["REGISTRY_URL"] = f"http://127.0.0.1:{registry.server_port}"
os.environ["REGISTRY_TOKEN"] = registry.token


def run(*arguments, exit_code=0):
    """Returns all that the program printed."""
    result = subprocess.run([os.environ["PROGRAM"], *map(str, arguments)], capture_output=True, text=True)
    assert result.returncode == exit_code, (arguments, result.returncode, result.stderr)
    return result.stdout + result.stderr


def write_amendment(author, base, changes):
    """Returns the name of the file."""
    lines = [f"author: {author}", "reason: Test", f"base: {base}", *changes]
    pathlib.Path(author).write_text("\n".join(lines))
    return author
