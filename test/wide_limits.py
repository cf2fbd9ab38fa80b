#!/usr/bin/env python3
# Draws two-minute shots that small changes cure completely, and widens their limits. The built
# program, $PROGRAM, has to cure them in seconds all the same, and by a change that's no larger.
import os
import random
import re
import resource
import subprocess
from fractions import Fraction as F

# Each run takes a few. They're added up over the cores, so a busy machine doesn't matter.
MOST_CPU_SECONDS = 40


def report(lines):
    with open("scene", "w") as file:
        file.write("\n".join(lines))
    run = subprocess.run(
        [os.environ["PROGRAM"], "scene"],
        capture_output=True,
        text=True,
        preexec_fn=lambda: resource.setrlimit(resource.RLIMIT_CPU, (MOST_CPU_SECONDS,) * 2),
    )
    problem = "it ran out of time" if run.returncode < 0 else run.stderr
    assert run.returncode == 0, "\n".join(lines + [problem])
    return run.stdout


def is_cured(printed):
    return "SUGGESTION" in printed and "STILL" not in printed


def size_of_change(printed):
    """In percent of one cue's speed, as NOTES.md measures it."""
    speeds = re.findall(r"^\d+ +\S+ +(\S+) mph +(\S+) mph +(?:none|\S+%)$", printed, re.M)
    degrees = re.search(r"the shutter (?:to|at) (\d+) deg", printed)[1]
    return (F(degrees) - 180) / 5 + sum(100 * abs(F(new) / F(old) - 1) for old, new in speeds)


def drawn_shot(rng):
    lines = ["fps 24", "shutter 180 deg"]
    lines.append(f"wheel rear 14 spokes diameter {rng.randint(45, 56)} in")
    lines.append(f"wheel front 12 spokes diameter {rng.randint(35, 44)} in")
    lines += rng.choice([[], ["drift 1%"], ["drift 2%"], ["drift 2%", "speedometer 0.1 mph"]])
    pace, gap = rng.uniform(10, 45), rng.choice([4, 10, 30])
    for time in range(0, 121, gap):
        lines.append(f"at {time} s speed {pace * rng.uniform(0.93, 1.07):.2f} mph")
    return lines


rng, cured = random.Random(1), 0
for _ in range(100):
    shot = drawn_shot(rng)
    narrow = report(shot + ["limit speed 10%", "limit shutter 200 deg"])
    if not is_cured(narrow):
        continue

    cured += 1
    shot += [f"limit speed {rng.choice([50, 90, 99])}%", "limit shutter 360 deg"]
    wide = report(shot)
    context = "\n".join(shot + [narrow, wide])
    assert is_cured(wide), context
    # Each part of a change is measured to within a millionth.
    assert size_of_change(wide) <= size_of_change(narrow) + F(len(shot), 10000), context

assert cured >= 30, cured
