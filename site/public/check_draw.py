"""Checks the Family Papers Draw without the site, and without any of its code.

    python3 check_draw.py draw.json SEAL

draw.json is the record from the site. SEAL is the one that you had before the draw.
"""
import hashlib
import json
import sys
from collections import Counter


def sha256(text):
    return hashlib.sha256(text.encode()).hexdigest()


def next_drawn(seed, number, hat, turns_had):
    """At each fork, takes the line with the fewest turns, and then the lowest ticket."""

    def standing(line):
        return turns_had[line], sha256(f"{seed}/{number}/{'.'.join(map(str, line))}")

    return min(hat, key=lambda path: [standing(line) for line in lines_along(path)])


def lines_along(path):
    return [path[:end] for end in range(1, len(path) + 1)]


def path_of(line):
    """A final 0 stands for the entrant in person, apart from their descendants."""
    return (*line, 0)


def find_fault(record, seal):
    if sha256(record["seed"]) != seal:
        return "The seed doesn't fit the seal."

    if len({line[-1] for line in record["entrants"]}) != len(record["entrants"]):
        return "Someone entered twice."

    outcomes = [turn["outcome"] for turn in record["turns"]]
    while outcomes[-1:] == ["reserve"]:
        outcomes.pop()
    if "reserve" in outcomes or outcomes[-1:] == ["passed"]:
        return "The reserves don't begin just after the last item was given."

    entrants = {path_of(line) for line in record["entrants"]}
    hat, drawn, given, turns_had, number = set(entrants), set(), set(), Counter(), 1
    for turn in record["turns"]:
        path, outcome = path_of(turn["line"]), turn["outcome"]
        if outcome == "reserve":
            hat -= drawn
        if not hat or path != next_drawn(record["seed"], number, hat, turns_had):
            return f"Turn {number} went to the wrong person."

        drawn.add(path)
        if outcome == "passed":
            hat.remove(path)
            continue
        if outcome != "reserve":
            if outcome["won"] in given:
                return f"Item {outcome['won']} was given twice."
            given.add(outcome["won"])
        turns_had.update(lines_along(path))
        number += 1

    return None if drawn == entrants else "Someone who entered was never drawn."


if __name__ == "__main__":
    if len(sys.argv) != 3:
        sys.exit(__doc__)
    with open(sys.argv[1], encoding="utf-8") as file:
        fault = find_fault(json.load(file), sys.argv[2])
    if fault:
        sys.exit(fault)
    print("The seed fits the seal, and draws the same people in the same order.")
