#!/usr/bin/env python3
"""Runs README.md's bash examples against the built server, and checks the replies that they show."""
import pathlib
import re
import subprocess
import sys

sys.dont_write_bytecode = True
from harness import PORT, run_checks


def the_examples_run_as_shown(_server):
    readme = (pathlib.Path(__file__).parent.parent / "README.md").read_text()
    script = "".join(re.findall(r"^```bash\n(.*?)^```", readme, re.MULTILINE | re.DOTALL))
    shown = [line.removeprefix("# ") for line in script.splitlines() if line.startswith("# ")]
    command = ["bash", "-e", "-c", script.replace("/7000", f"/{PORT}")]
    printed = subprocess.check_output(command, text=True, timeout=60).splitlines()
    assert "DONE" in shown and printed == shown, printed


run_checks(the_examples_run_as_shown)
