#!/usr/bin/env python3
"""Takes 50,000 noisy reports through a release, and checks the tables with its own matching."""
import csv
import os
import random
import subprocess
from collections import defaultdict
from itertools import product

rng = random.Random(1)
outcomes = defaultdict(set)


def quirks(*arguments):
    command = [os.environ["PROGRAM"], *arguments]
    return subprocess.run(command, check=True, stdout=subprocess.PIPE, text=True).stdout


def write_reports(batch):
    with open(f"{batch}.csv", "w") as file:
        file.write("id,workaround,model,panel,board,firmware,outcome\n")
        for number in range(25_000):
            workaround, model, firmware = rng.randrange(10), rng.randrange(500), rng.randrange(20)
            panel, board = (model * 7 + rng.randrange(4)) % 150, model // 3 * 2 + rng.randrange(2)
            outcome = "helped" if (panel + workaround) % 5 else "harmed"
            if rng.random() < 0.02:
                outcome = rng.choice(["helped", "harmed", "no effect"])

            names = (f"w{workaround}", f"m{model}", f"p{panel}", f"b{board}")
            outcomes[names, firmware].add(outcome)
            file.write(f"{batch}{number},{','.join(names)},1.{firmware},{outcome}\n")


def check(table, output):
    spans = defaultdict(list)
    with open(table) as file:
        for *names, first, last in list(csv.reader(file))[1:]:
            low = 0 if first == "*" else int(first[2:])
            high = 99 if last == "*" else int(last[2:])
            spans[tuple(names)].append((low, high))

    listed = set()
    for words in map(str.split, output.splitlines()):
        if words[:1] == ["=="]:
            workaround = words[1]
        elif "helped:" in words:
            listed.add(((workaround, *words[:3]), int(words[3][2:])))

    for ((workaround, *hardware), firmware), seen in outcomes.items():
        patterns = product([workaround], *[(name, "*") for name in hardware])
        treated = any(low <= firmware <= high for key in patterns for low, high in spans.get(key, []))
        assert not (treated and "harmed" in seen), (workaround, hardware, firmware)
        assert treated or seen != {"helped"}, (workaround, hardware, firmware)

    conflicts = {key for key, seen in outcomes.items() if "helped" in seen and len(seen) > 1}
    assert conflicts and listed == conflicts


for batch in ["first", "second"]:
    write_reports(batch)
    assert quirks("add", f"{batch}.csv").startswith("Added 25,000 reports")
    check("table.csv", quirks("propose", "--out", "table.csv"))
    assert "Warning" not in quirks("shipped", "table.csv")

assert quirks("add", "first.csv").startswith("Added 0 reports")
assert quirks("harms").startswith("Reports of harm")
