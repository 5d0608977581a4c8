#!/usr/bin/env python3
# Checks that looking for folds costs about as much as drawing does, however large the file is.
# It compares the processor time of two runs, so a slow or busy machine doesn't matter.
import os
import resource
import subprocess

from crosswalk_file import write_input

count = 30_000


def seconds(*options):
    before = resource.getrusage(resource.RUSAGE_CHILDREN).ru_utime
    subprocess.run([os.environ["PROGRAM"], "in", *options], check=True, stdout=subprocess.DEVNULL)
    return resource.getrusage(resource.RUSAGE_CHILDREN).ru_utime - before


def is_quick(name, record, form, mappings):
    write_input(record, form, mappings)
    folded, unfolded = seconds(), seconds("--no-fold")
    print(f"{name}: {folded:.2f} s, and {unfolded:.2f} s with --no-fold")
    return folded <= 3 * unfolded + 0.5


def inside(group, lines):
    return [group] + [f" {line}" for line in lines]


# Each way to fill the form's group `g{n}`: the record's fields, and the mappings that read them
# from the group `at`.
def copied_whole(n, at):
    return inside(f"g{n}", ["a", "b"]), [f"copy {at}g{n} -> g{n}"]


def gathered(n, at):
    return [f"a{n}", f"b{n}"], [f"copy {at}a{n} -> g{n}.a", f"copy {at}b{n} -> g{n}.b"]


def sharing_a_field(n, at):
    return [f"a{n}"], [f"copy {at}first -> g{n}.a", f"copy {at}a{n} -> g{n}.b"]


def by_turns(n, at):
    return (gathered if n % 2 else sharing_a_field)(n, at)


def crossed(n, at):
    return inside(f"g{n}", ["a", "b"]), [f"copy {at}g{n}.a -> g{n}.b", f"copy {at}g{n}.b -> g{n}.a"]


slow = []
form = [line for n in range(count) for line in inside(f"g{n}", ["a", "b"])]
for fill in [copied_whole, gathered, sharing_a_field, by_turns, crossed]:
    for at in ["", "book."]:
        parts = [fill(n, at) for n in range(count)]
        record = ["first"] + [line for fields, _ in parts for line in fields]
        mappings = [line for _, lines in parts for line in lines]
        name = f"{fill.__name__} from {at or 'the top'}"
        if not is_quick(name, inside("book", record) if at else record, form, mappings):
            slow.append(name)

# Groups inside each other all hold the same fields, and only the last two of those are crossed.
depth, names = 1000, [f"f{n}" for n in range(1000)]
nest = [" " * level + "g" for level in range(depth)] + [" " * depth + name for name in names]
path, targets = "g." * depth, names[:-2] + [names[-1], names[-2]]
mappings = [f"copy {path}{source} -> {path}{target}" for source, target in zip(names, targets)]
if not is_quick("crossed deep down", nest, nest, mappings):
    slow.append("crossed deep down")

assert not slow, slow
