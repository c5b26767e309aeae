#!/usr/bin/env python3
"""Times the built program on nights in which half of the names are new.

It counts processor time, and takes the best of a few runs, since other scripts run beside it.
"""
import datetime
import os
import resource
import shutil
import subprocess

NIGHTS = [datetime.date(2020, 1, 1) + datetime.timedelta(night) for night in range(480)]


def run(*arguments, text=""):
    subprocess.run(
        [os.environ["PROGRAM"], *arguments],
        input=text, stdout=subprocess.DEVNULL, text=True, check=True,
    )


def make_store(store, nights):
    run(store, "init")
    for date in nights:
        lines = (
            f"main;pass{i % 50};f{i}{f'.llvm.{date}' if i % 2 else ''} {1 + 1000 // (i + 10)}\n"
            for i in range(1000)
        )
        run(store, "add", str(date), text="".join(lines))


def seconds_so_far():
    usage = resource.getrusage(resource.RUSAGE_CHILDREN)
    return usage.ru_utime + usage.ru_stime


def seconds(store, *commands):
    """Runs the commands on a copy of the store, which is left in `work`."""
    times = []
    for _ in range(3):
        shutil.rmtree("work", ignore_errors=True)
        shutil.copytree(store, "work")
        start = seconds_so_far()
        for command in commands:
            run("work", *command.split())
        times.append(seconds_so_far() - start)
    return min(times)


def segment_bytes():
    return subprocess.check_output("cat work/segment-*", shell=True)


make_store("many", NIGHTS)
months = [f"merge {date:%Y-%m}" for date in NIGHTS if date.day == 1]
by_months, expected = seconds("many", *months, "merge .."), segment_bytes()
at_once = seconds("many", "merge ..")
assert segment_bytes() == expected
print(f"one merge took {at_once:.2f} s, and merging by months first took {by_months:.2f} s")
assert at_once <= by_months

# A command that goes through all of the nights' names for each night takes 256 times as long over
# 16 times as many. A fold is left out, since it has to write each kept function in every build.
make_store("few", NIGHTS[: len(NIGHTS) // 16])
for change in None, "fold .. --below 0.1%", "merge ..":
    for store in ["few", "many"] if change else []:
        run(store, *change.split())
    for command in (
        "merge ..", "verify", "callers f0", "history f0 --also f2",
        "compare 2020-01-01 ..", "compare 2020-01-01 .. --by stack",
    ):
        growth = seconds("many", command) / seconds("few", command)
        print(f"after {change or 'add'}, {command} took {growth:.0f} times as long")
        assert growth < 80
