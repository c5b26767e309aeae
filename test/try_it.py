#!/usr/bin/env python3
"""Runs the examples under README.md's "Try it", and expects the output that's shown there."""
import os
import pathlib
import re
import subprocess

README = (pathlib.Path(__file__).resolve().parent.parent / "README.md").read_text()
SECTION = README.split("## Try it")[1].split("\n##")[0]
EXAMPLES = re.findall(r"```sh\n([^`]*)```\n```\n([^`]*)```", SECTION)

# Only the command that builds the program is shown without its output.
assert len(EXAMPLES) == SECTION.count("```sh") - 1 > 0

os.symlink(os.environ["PROGRAM"], "profiles")
for commands, shown in EXAMPLES:
    printed = subprocess.check_output(["sh", "-ec", commands], text=True)
    assert printed == shown, f"{commands}printed:\n{printed}"
