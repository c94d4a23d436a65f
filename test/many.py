#!/usr/bin/env python3
"""Checks that reports cost about the same, however many workarounds they're spread over.

It compares processor times with each other, so the machine's speed doesn't matter.
"""
import os
import random
import resource
import subprocess
import tempfile

rng = random.Random(1)


def laptop():
    model = rng.randrange(800)
    panel, board = (model * 7 + rng.randrange(4)) % 300, model // 3 * 2 + rng.randrange(2)
    return f"m{model},p{panel},b{board},1.{rng.randrange(20)}"


def run(folder, command, header, rows):
    """Gives the command a file of these rows, and returns the processor time that it takes."""
    with open(f"{folder}/input.csv", "w") as file:
        file.write("\n".join([header, *rows]))

    before = resource.getrusage(resource.RUSAGE_CHILDREN).ru_utime
    arguments = [os.environ["PROGRAM"], command, "input.csv"]
    subprocess.run(arguments, cwd=folder, check=True, stdout=subprocess.DEVNULL)
    return resource.getrusage(resource.RUSAGE_CHILDREN).ru_utime - before


def time_to_add(workarounds, reports, inventory, shipped=None):
    with tempfile.TemporaryDirectory(dir=".") as folder:
        run(folder, "inventory", "model,panel,board,firmware", [laptop() for _ in range(inventory)])
        if shipped:
            rules = [f"w{n},{shipped.format(n)}" for n in range(workarounds)]
            run(folder, "shipped", "workaround,model,panel,board,firmware_from,firmware_to", rules)

        rows = [
            f"{n},w{n % workarounds},{laptop()},{'harmed' if rng.random() < 0.1 else 'helped'}"
            for n in range(reports)
        ]
        return run(folder, "add", "id,workaround,model,panel,board,firmware,outcome", rows)


def is_steady(**case):
    few, many = time_to_add(2, **case), time_to_add(200, **case)
    print(f"{case}: {few:.1f} s for 2 workarounds, and {many:.1f} s for 200", flush=True)
    return many < 5 * few


results = [
    is_steady(reports=4_000, inventory=20_000),
    is_steady(reports=10_000, inventory=0),
    is_steady(reports=4_000, inventory=20_000, shipped="*,p{},*,*,*"),
    is_steady(reports=4_000, inventory=20_000, shipped="m{},*,*,1.5,*"),
]
assert all(results)
