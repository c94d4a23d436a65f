#!/usr/bin/env python3
"""Takes 50,000 noisy reports through releases, and checks the tables with its own matching."""
import csv
import os
import random
import subprocess
from collections import defaultdict
from itertools import product

rng = random.Random(1)
outcomes = defaultdict(set)


def quirks(*arguments):
    command = [os.environ["PROGRAM"], *arguments]
    return subprocess.run(command, check=True, stdout=subprocess.PIPE, text=True).stdout


def write_reports(batch):
    with open(f"{batch}.csv", "w") as file:
        file.write("id,workaround,model,panel,board,firmware,outcome\n")
        for number in range(25_000):
            workaround, model, firmware = rng.randrange(10), rng.randrange(500), rng.randrange(20)
            panel, board = (model * 7 + rng.randrange(4)) % 150, model // 3 * 2 + rng.randrange(2)
            outcome = "helped" if (panel + workaround) % 5 else "harmed"
            if rng.random() < 0.02:
                outcome = rng.choice(["helped", "harmed", "no effect"])

            names = (f"w{workaround}", f"m{model}", f"p{panel}", f"b{board}")
            outcomes[names, firmware].add(outcome)
            file.write(f"{batch}{number},{','.join(names)},1.{firmware},{outcome}\n")


def region(cells):
    *hardware, first, last = cells
    return tuple(hardware), 0 if first == "*" else int(first[2:]), 99 if last == "*" else int(last[2:])


def check(table, output):
    """Returns the configurations that the table treats, and its count of rules plus exceptions."""
    rules = defaultdict(lambda: defaultdict(list))
    with open(table) as file:
        for workaround, *cells in list(csv.reader(file))[1:]:
            hardware, low, high = region(cells[:5])
            exceptions = rules[workaround, hardware][low, high]
            if any(cells[5:]):
                exceptions.append(region(cells[5:]))

    listed = set()
    for words in map(str.split, output.splitlines()):
        if words[:1] == ["=="]:
            workaround = words[1]
        elif "helped:" in words:
            listed.add(((workaround, *words[:3]), int(words[3][2:])))

    treated = set()
    for config, seen in outcomes.items():
        (workaround, *hardware), firmware = config
        matching = set(product(*[(name, "*") for name in hardware]))
        for fields in matching:
            for (low, high), exceptions in rules.get((workaround, fields), {}).items():
                kept_out = any(names in matching and a <= firmware <= b for names, a, b in exceptions)
                if low <= firmware <= high and not kept_out:
                    treated.add(config)

        assert not (config in treated and "harmed" in seen), config
        assert config in treated or seen != {"helped"}, config

    conflicts = {key for key, seen in outcomes.items() if "helped" in seen and len(seen) > 1}
    assert conflicts and listed == conflicts
    return treated, sum(1 + len(more) for spans in rules.values() for more in spans.values())


def short(*arguments):
    return quirks("--book", "short.json", *arguments)


for batch in ["first", "second"]:
    write_reports(batch)
    assert quirks("add", f"{batch}.csv").startswith("Added 25,000 reports")
    usual, usual_length = check("table.csv", quirks("propose", "--out", "table.csv"))
    assert "Warning" not in quirks("shipped", "table.csv")

    # Another team has the same reports, and ships tables with exceptions.
    assert short("add", f"{batch}.csv", "--exceptions").startswith("Added 25,000 reports")
    check("short.csv", short("propose", "--out", "short.csv"))
    joined, length = check("short.csv", short("propose", "--exceptions", "--out", "short.csv"))
    assert "Warning" not in short("shipped", "short.csv")
    assert length < usual_length and (batch != "first" or usual <= joined)

# Harm that's corrected to a laptop which the table treats takes the workaround from it.
victim = min(usual)
(workaround, model, panel, board), firmware = victim
with open("typo.csv", "w") as file:
    file.write("id,workaround,model,panel,board,firmware,outcome\n")
    file.write(f"typo,{workaround},{model}x,{panel},{board},v1.{firmware},harmed\n")

quirks("add", "typo.csv")
assert quirks("correct", "typo", "--model", model, "--firmware", f"1.{firmware}").startswith("Corrected")
outcomes[victim].add("harmed")
check("table.csv", quirks("propose", "--out", "table.csv"))

assert quirks("add", "first.csv").startswith("Added 0 reports")
assert quirks("harms").startswith("Reports of harm")
