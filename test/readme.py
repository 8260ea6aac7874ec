#!/usr/bin/env python3
"""Runs the commands in README.md, in order, and checks that each prints what's shown there."""
import os
import pathlib
import re
import shlex
import shutil
import subprocess

project = pathlib.Path(__file__).resolve().parent.parent
shutil.copy(project / "example-rules.json", ".")
readme = (project / "README.md").read_text(encoding="utf-8")
sessions = "".join(re.findall(r"```console\n(.*?)```", readme, re.DOTALL))

steps = re.split(r"^\$ lost ", sessions, flags=re.MULTILINE)[1:]
assert steps
for step in steps:
    arguments, shown = step.split("\n", 1)
    result = subprocess.run(
        [os.environ["PROGRAM"], *shlex.split(arguments)], capture_output=True, encoding="utf-8"
    )
    printed = result.stdout + result.stderr
    assert printed == shown, f"lost {arguments} printed:\n{printed}"
