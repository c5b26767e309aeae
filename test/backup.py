#!/usr/bin/env python3
"""Runs README.md's commands for backing up and restoring, as they're written there."""
import itertools
import os
import pathlib
import re
import shutil
import subprocess
import tempfile

README = (pathlib.Path(__file__).resolve().parent.parent / "README.md").read_text()
SECTION = README.split("### Backing up")[1].split("\n##")[0]
BACK_UP, RESTORE = re.findall(r"```sh\n(.*?)```", SECTION, re.S)
TOP = os.getcwd()


def shell(commands):
    return subprocess.run(commands, shell=True, stdout=subprocess.PIPE, text=True, check=True).stdout


def begin():
    os.chdir(tempfile.mkdtemp(dir=TOP, prefix="a case "))
    os.symlink(os.environ["PROGRAM"], "profiles")
    shell("./profiles db init")


def add(day):
    shell(f"seq -f 'main;f%g 1' 1000 | ./profiles db add 2020-01-{day:02}")


def build_count():
    return int(shell("./profiles db verify").split()[2])


def the_latest_of_three_nights_is_restored():
    begin()
    for day in 1, 2, 3:
        add(day)
        shell(BACK_UP)
    shell(RESTORE)
    assert build_count() == 3, build_count()


def a_backup_is_the_store_as_it_was(before, after):
    begin()
    shell(before)
    for day in 1, 2, 3:
        add(day)
        shell("./profiles db merge ..")
        shell(BACK_UP)
    files, is_link = shell("cksum db/*"), os.path.islink("db")
    for _ in range(2):
        add(4)
        shell(after)
        shell(RESTORE)
        assert (shell("cksum db/*"), os.path.islink("db")) == (files, is_link), (before, after)


def attempt(commands):
    done = subprocess.run(commands, shell=True, capture_output=True, start_new_session=True)
    return done.returncode == 0


def sabotaged(commands, turn, action):
    """Returns commands that do `action` in place of starting a program, on that turn."""
    os.mkdir("shims")
    for word in set(re.findall(r"[a-z]+", commands)):
        if real := shutil.which(word):
            shim = pathlib.Path("shims", word)
            shim.write_text(
                f'#!/bin/sh\necho >> "$CASE/turns"\n'
                f'if [ $(wc -l < "$CASE/turns") = {turn} ]; then {action}; fi\nexec {real} "$@"\n'
            )
            shim.chmod(0o755)
    return f'export CASE="$PWD" PATH="$PWD/shims:$PATH"\n{commands}'


FAULTS = {
    "kill": lambda commands, turn: sabotaged(commands, turn, "kill -KILL 0"),
    "failure": lambda commands, turn: sabotaged(commands, turn, "exit 1"),
    "full disk": lambda commands, turn: f"ulimit -f {turn * 16}\n{commands}",
}


def being_cut_off_costs_no_backup(commands, fault):
    for turn in itertools.count(1):
        begin()
        add(1)
        shell(BACK_UP)
        add(2)
        finished = attempt(FAULTS[fault](commands, turn))
        shell(RESTORE)
        expected = [1] if commands == RESTORE else [2] if finished else [1, 2]
        assert build_count() in expected, (fault, turn)

        # Whatever it left doesn't get in the next night's way.
        add(3)
        latest = build_count()
        shell(BACK_UP)
        shutil.rmtree("db")
        shell(RESTORE)
        assert build_count() == latest, (fault, turn)
        if finished:
            assert turn > 1, fault
            return


def a_damaged_store_is_not_backed_up(damage):
    begin()
    add(1)
    shell(BACK_UP)
    shell(damage)
    assert not attempt(BACK_UP), damage
    shell(RESTORE)
    assert build_count() == 1, damage


def a_change_is_never_backed_up_halfway():
    # It begins unless the store is locked, and the backup goes on once it's halfway.
    halfway = "mv manifest ../aside; echo; sleep 0.2; mv ../aside manifest"
    change = f"""(cd "$CASE/db"; {shutil.which("flock")} -n . sh -c '{halfway}' &) | read _"""
    for turn in itertools.count(1):
        begin()
        add(1)
        shell(sabotaged(BACK_UP, turn, f'touch "$CASE/began"; {change}'))
        shell("flock db true")
        shell(RESTORE)
        assert build_count() == 1, turn
        if not os.path.exists("began"):
            return


for commands in BACK_UP, RESTORE:
    for fault in FAULTS:
        being_cut_off_costs_no_backup(commands, fault)
for before in ":", "mv db real; ln -s real db":
    for after in ":", "rm db/manifest", 'rm -r "$(realpath db)"':
        a_backup_is_the_store_as_it_was(before, after)
for damage in "rm db/segment-*", "rm db/*", "rm -r db":
    a_damaged_store_is_not_backed_up(damage)
a_change_is_never_backed_up_halfway()
the_latest_of_three_nights_is_restored()
