#!/usr/bin/env python3
# Draws files far larger than any real one, and checks that each picture is well-formed XML.
import os
import subprocess
import xml.etree.ElementTree as tree

from crosswalk_file import write_input


def draw(record, form, mappings, *options):
    """Returns the report, and how many elements of each class the picture has."""
    write_input(record, form, mappings)
    command = [os.environ["PROGRAM"], "in", "--out", "maps", *options]
    report = subprocess.run(command, check=True, stdout=subprocess.PIPE, encoding="utf-8").stdout
    counts = {}
    for element in tree.parse("maps/s.svg").iter():
        counts[element.get("class")] = counts.get(element.get("class"), 0) + 1
    return report, counts


# Wide: 30,000 fields on each side. Half of the groups fold, and the rest are squeezed.
groups = range(10_000)
report, counts = draw(
    [line for n in groups for line in (f"g{n}" + "[]" * (n % 2), " a", " b")],
    [line for n in reversed(groups) for line in (f"g{n}", " a", " b!")],
    [f"join g{n}.a, g{n}.b -> g{n}.a" if n % 2 else f"copy g{n} -> g{n}" for n in groups],
)
assert report.startswith("S: 10,000 fields flagged, 0 not sent\n"), report[:80]
assert counts["box"] == 5000 and counts["band-label centered"] == 5000, counts

# Deep: 1,000 groups inside each other, and a flag at the bottom that keeps them all open.
nest = [" " * depth + "g" for depth in range(1000)]
report, counts = draw(nest[:-1] + [nest[-1] + "[]"], nest, ["copy g -> g"])
assert report.startswith("S: 1 field flagged") and "folded" not in counts, counts

# Long: a list is still flagged after 5,000 operations, each of which uses the last one twice.
chain = [f"join $v{n}, $v{n} -> $v{n + 1}" for n in range(5000)]
report, counts = draw(["a[]"], ["x"], ["lookup a -> $v0", *chain, "copy $v5000 -> x"])
assert "x: repeating a forced into one slot" in report and counts["box"] == 5001, report

# Crowded: an entry with 30,000 slots. All but the last come from one list, and clash with that one.
slots = [f"s{n}" for n in range(30_000)]
report, counts = draw(
    ["a[]", *(f" {slot}" for slot in slots), "b[]"],
    ["e[]", *(f" {slot}" for slot in slots), " last"],
    ["copy a -> e", "copy b -> e.last"],
)
assert report.count("shares an entry with e.last,") == 30_000, report[:200]
assert report.endswith("e.last: shares an entry with e.s0, from another list\n"), report[-200:]

# Joined: 5,000 lists go through 5,000 operations into as many slots, which clash with one more.
lists = [f"l{n}" for n in range(5000)]
report, counts = draw(
    [f"{name}[]" for name in [*lists, "last"]],
    ["e[]", *(f" {name}" for name in [*lists, "last"])],
    [
        f"join {', '.join(lists)} -> $v0",
        *(f"lookup $v{n} -> $v{n + 1}" for n in range(5000)),
        f"split $v5000 -> {', '.join(f'e.{name}' for name in lists)}",
        "copy last -> e.last",
    ],
)
assert report.startswith("S: 5,001 fields flagged"), report[:80]

# Picked: 30,000 picks, last first, cover an inner list. A picked group fills as many slots again.
report, counts = draw(
    ["a[]", " p[]", "b[]", *(f" {slot}" for slot in slots)],
    ["e[]", *(f" {slot}" for slot in slots), "f[]", *(f" {slot}" for slot in slots)],
    [
        "merge a.p[30001..] -> e.s0",
        *(f"copy a.p[{30_000 - n}] -> e.{slot}" for n, slot in enumerate(slots)),
        "copy b[2..] -> f",
    ],
)
assert report.startswith("S: 0 fields flagged, 0 not sent, 30,000 partly sent\n"), report[:80]
assert counts["pick"] == 60_001 and counts["small partial right"] == 30_000, counts

# Merged: 1,000 lists inside each other, each picked, need as many merges to fit one slot.
report, counts = draw(
    [f"{line}[]" for line in nest],
    ["x", "y"],
    [
        f"merge {'.'.join(['g[2..]'] * 1000)} -> $v1",
        *(f"merge $v{n} -> $v{n + 1}" for n in range(1, 1000)),
        "copy $v999 -> x",
        "copy $v1000 -> y",
    ],
)
assert report.startswith("S: 1 field flagged, 0 not sent, 1 partly sent\n  x: "), report[:80]

# Doubled: two picks of one list stay two through 1,000 operations that each use them twice.
chain = [f"join $v{n}, a[2..], $v{n} -> $v{n + 1}" for n in range(1000)]
report, counts = draw(["a[]"], ["x[]"], ["lookup a[1..2] -> $v0", *chain, "copy $v1000 -> x"])
assert report == "S: 0 fields flagged, 0 not sent\n", report

# Sparse: of 30,000 fields inside 1,000 groups, and as many slots, only two pairs are used.
report, counts = draw(
    [*nest, *(" " * 1000 + slot for slot in slots)],
    ["e", *(f" {slot}" for slot in slots), " last!"],
    [f"copy {'g.' * 1000}{slot} -> e.{slot}" for slot in slots[-2:]],
    "--used-only",
)
assert report.startswith("S: 1 field flagged, 29,998 not sent, 59,996 rows hidden\n"), report[:80]
assert counts["name group"] == 1001 and counts["name leaf"] == 5 and counts["flag"] == 1, counts

# Odd: characters that XML treats specially or forbids.
name = '"<a href=\'x\'>&]]>\uffff書名"'
report, counts = draw([name], [name + "!"], [f"lookup({name}) {name} -> {name}"])
assert report == "S: 0 fields flagged, 0 not sent\n", report
