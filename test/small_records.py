#!/usr/bin/env python3
"""Gives check_draw.py every short record for a small family. It has to pass just the honest ones."""
import runpy
from collections import Counter
from itertools import product
from pathlib import Path
from types import SimpleNamespace

checker = SimpleNamespace(**runpy.run_path(Path(__file__).parent / "../site/public/check_draw.py"))

ENTRANTS = [(1, 2), (1, 2, 4), (1, 3)]
RANKINGS = [[], [1], [2], [1, 2], [2, 1]]
OUTCOMES = [1, 2, "passed", "reserve"]  # A number is the item that was won.


def honest_draw(seed, rankings):
    """Takes the tickets from the checker, which forty_cousins.py compares with the server's."""
    turns, left = [], {item for wanted in rankings.values() for item in wanted}

    def draw_from(lines):
        used = [line for line, outcome in turns if outcome != "passed"]
        had = Counter(part for line in used for part in checker.lines_along(checker.path_of(line)))
        return checker.next_drawn(seed, len(used) + 1, map(checker.path_of, lines), had)[:-1]

    while left:
        line = draw_from([line for line in rankings if (line, "passed") not in turns])
        outcome = next((item for item in rankings[line] if item in left), "passed")
        left.discard(outcome)
        turns.append((line, outcome))
    while waiting := rankings.keys() - {line for line, _ in turns}:
        turns.append((draw_from(waiting), "reserve"))
    return tuple(turns)


def passes(seed, entrants, turns):
    rows = [{"line": line, "outcome": {"won": it} if it in (1, 2) else it} for line, it in turns]
    record = {"seed": seed, "entrants": entrants, "turns": rows}
    return checker.find_fault(record, checker.sha256(seed)) is None


for seed in "abc":
    choices = product(RANKINGS, repeat=len(ENTRANTS))
    honest = {honest_draw(seed, dict(zip(ENTRANTS, choice))) for choice in choices}
    for length in range(max(map(len, honest)) + 1):
        for turns in product(product(ENTRANTS, OUTCOMES), repeat=length):
            assert passes(seed, ENTRANTS, turns) == (turns in honest), (seed, turns)

    through_both_parents = ENTRANTS + [(1, 3, 4)]
    turns = honest_draw(seed, {line: [1, 2] for line in through_both_parents})
    assert not passes(seed, through_both_parents, turns), "someone entered twice"
