#!/usr/bin/env python3
# Checks that looking for folds costs about as much as drawing does, however large the file is.
# It compares the processor time of two runs, so a slow or busy machine doesn't matter.
import os
import resource
import subprocess

count = 30_000


def seconds(*options):
    before = resource.getrusage(resource.RUSAGE_CHILDREN).ru_utime
    subprocess.run([os.environ["PROGRAM"], "in", *options], check=True, stdout=subprocess.DEVNULL)
    return resource.getrusage(resource.RUSAGE_CHILDREN).ru_utime - before


def is_quick(name, record, form, mappings):
    with open("in", "w", encoding="utf-8") as file:
        for heading, lines in [("record R", record), ("store S", form), ("mappings", mappings)]:
            file.write(heading + "\n" + "".join(f" {line}\n" for line in lines))
    folded, unfolded = seconds(), seconds("--no-fold")
    print(f"{name}: {folded:.2f} s, and {unfolded:.2f} s with --no-fold")
    return folded <= 3 * unfolded + 0.5


def inside(group, lines):
    return [group] + [f" {line}" for line in lines]


groups = [line for n in range(count) for line in inside(f"g{n}", ["a", "b"])]
copies = [f"copy book.g{n} -> g{n}" for n in range(count)]
assert is_quick("one group around the record", inside("book", groups), groups, copies)
