#!/usr/bin/env python3
"""Runs README.md's commands for backing up and restoring, as they're written there."""
import os
import pathlib
import re
import subprocess
import tempfile

README = (pathlib.Path(__file__).resolve().parent.parent / "README.md").read_text()
BACK_UP, RESTORE = re.findall(r"```sh\n(.*?)```", README.split("### Backing up")[1], re.S)
TOP = os.getcwd()


def shell(commands):
    return subprocess.run(commands, shell=True, stdout=subprocess.PIPE, text=True, check=True).stdout


def begin():
    os.chdir(tempfile.mkdtemp(dir=TOP, prefix="a case "))
    os.symlink(os.environ["PROGRAM"], "profiles")
    shell("./profiles db init")


def add(day):
    shell(f"seq -f 'main;f%g 1' 1000 | ./profiles db add 2020-01-{day:02}")


def build_count(store="db"):
    return int(shell(f"./profiles {store} verify").split()[2])


def the_latest_of_three_nights_is_restored():
    begin()
    for day in 1, 2, 3:
        add(day)
        shell(BACK_UP)
    shell(RESTORE)
    assert build_count() == 3, build_count()


the_latest_of_three_nights_is_restored()
