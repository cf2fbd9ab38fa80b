#!/usr/bin/env python3
# Checks the reports of the built program, $PROGRAM, against a slow model in Python's fractions.
# The model works from distances along the road, as README.md words the rules.
import itertools
import math
import os
import random
import re
import subprocess
from collections import namedtuple
from dataclasses import dataclass
from fractions import Fraction as F

SPEED_UNITS = {"m/s": F(1), "km/h": F(1000, 3600), "mph": F(1609344, 3600000)}
NOT_MISLEADING = None
LOOKS = ["frozen", "backward", "flickering", "crawling"]

Outcome = namedtuple("Outcome", "misleading score size")

# The text of each section, and the suggested shot. A shot is its shutter's degrees and its speeds.
Report = namedtuple("Report", "original at_risk suggestion still_at_risk safe_speeds suggested")


@dataclass
class Scene:
    lines: list  # as the program reads it
    fps: F
    unit: str
    wheels: dict  # each one's meters from spoke to spoke, by its name
    frames: list  # each cue's
    original: tuple  # the shot as planned
    percent: F  # the speed limit
    longest: F  # the shutter limit, in degrees
    drift: F  # or None
    step: F  # the speedometer's, or None

    def tick(self):
        """Returns how finely a speed may be suggested."""
        return F(1, math.lcm(1000, *(F(speed).denominator for speed in self.original[1])))

    def model(self, degrees, speeds):
        in_meters = [speed * SPEED_UNITS[self.unit] for speed in speeds]
        return modeled(self.wheels, self.fps, degrees / 360, self.frames, in_meters, self.drift)


def misleading_look(advance, smear):
    seen = advance - round(advance)
    if advance == 0:
        return NOT_MISLEADING
    if seen == 0:
        return "frozen"
    tenths = 10 * smear
    if tenths >= 27 or 9 <= tenths <= 11 or 18 <= tenths <= 22:
        return NOT_MISLEADING
    if abs(seen) == F(1, 2) or seen >= F(9, 20):
        return "flickering"
    if seen < 0:
        return "backward"
    return "crawling" if advance > 1 and seen < F(1, 20) else NOT_MISLEADING


def possible_looks(advance, smear, least, most):
    """Returns the misleading looks at any factor from least to most. It tries the two ends, each
    factor that puts the advance or the smear on an edge, and one between each two of those."""
    if advance == 0:
        return set()
    wholes = range(int(advance * least), int(advance * most) + 1)
    edges = [(whole + F(past, 20)) / advance for whole in wholes for past in [0, 1, 9, 10]]
    edges += [F(tenths, 10) / smear for tenths in [9, 11, 18, 22, 27]]
    factors = sorted({least, most, *(edge for edge in edges if least < edge < most)})
    factors += [(a + b) / 2 for a, b in zip(factors, factors[1:])]
    return {misleading_look(advance * factor, smear * factor) for factor in factors} - {None}


def modeled(wheels, fps, shutter, frames, speeds, drift):
    """Returns each misleading frame's look and advance, and the looks that each frame at risk could
    take. Both are by wheel and frame. Speeds are in m/s."""
    looks, risks = {}, {}
    for start, end, first, last in zip(frames, frames[1:], speeds, speeds[1:]):
        def distance(frame):
            time = (frame - start) / fps
            return first * time + (last - first) / ((end - start) / fps) * time * time / 2

        for frame in range(start, end):
            here = distance(frame)
            advance, smear = distance(frame + 1) - here, distance(frame + shutter) - here
            for name, gap in wheels.items():
                if look := misleading_look(advance / gap, smear / gap):
                    looks[name, frame] = look, advance / gap
                elif drift:
                    ends = 1 - drift / 100, 1 + drift / 100
                    if could := possible_looks(advance / gap, smear / gap, *ends):
                        risks[name, frame] = could
    return looks, risks


def shows(text, amounts):
    """Whether a column gives these amounts: as one exact or rounded number, or a rounded range."""
    ends = [min(amounts, key=abs), max(amounts, key=abs)]
    shown = [F(number) for number in re.findall(r"-?[\d./]+", text)]
    error = F(501, 1000000) if "." in text else 0
    return abs(shown[0] - ends[0]) <= error and abs(shown[-1] - ends[1]) <= error


def check_section(section, frames, wheels, fps, context):
    """Checks that the stretches and totals in part of a report are those of the model's frames."""
    looks = {}
    for row in re.findall(r"^w\d+ .*", section, re.M):
        name, span, seconds, look, real, seen = re.split("  +", row)
        first, last = int(span.split("-")[0]), int(span.split("-")[-1])
        advances = []
        for frame in range(first, last + 1):
            assert (name, frame) in frames and (name, frame) not in looks, context
            looks[name, frame] = look
            advances.append(frames[name, frame][1])

        for shown, frame in zip(seconds.split("-"), [first, last + 1]):
            assert abs(F(shown) - frame / fps) <= F(501, 100000), context
        assert shows(real, advances), context
        assert shows(seen, [turn % 1 - (turn % 1 > F(1, 2)) for turn in advances]), context

    assert looks == {key: look for key, (look, _) in frames.items()}, context
    totals = ", ".join(f"{name} {sum(key[0] == name for key in frames)}" for name in wheels)
    assert (f"Misleading frames: {totals}.\n" in section) == bool(frames), context


def check_risks(section, risks, wheels, context):
    """Checks that the runs and totals in part of a report are those of the model's frames."""
    runs = []
    for name, frame in sorted(risks):
        if (name, frame - 1) not in risks:
            runs.append((name, [], set()))
        runs[-1][1].append(frame)
        runs[-1][2].update(risks[name, frame])

    expected = [
        (name, span_text(frames[0], frames[-1]), ", ".join(sorted(could, key=LOOKS.index)))
        for name, frames, could in runs
    ]
    assert re.findall(r"^(w\d+) +(\S+) +\S+ +(.*)", section, re.M) == expected, context
    totals = ", ".join(f"{name} {sum(key[0] == name for key in risks)}" for name in wheels)
    assert (f"Frames at risk: {totals}.\n" in section) == bool(risks), context


def span_text(first, last):
    return f"{first}" if first == last else f"{first}-{last}"


def check_safe_speeds(section, scene, suggested, context):
    (degrees, speeds), frames, tick = suggested, scene.frames, scene.tick()

    def is_safe(slowest, fastest):
        turns = [SPEED_UNITS[scene.unit] / scene.fps / gap for gap in scene.wheels.values()]
        return not any(possible_looks(a, a * degrees / 360, slowest, fastest) for a in turns)

    legs = zip(frames, frames[1:], speeds, speeds[1:])
    steady = [(span_text(a, b - 1), v) for a, b, v, last in legs if a < b and 0 < v == last]
    rows = [re.split("  +", row) for row in re.findall(r"^\d.*", section, re.M)]
    assert [(row[0], F(row[2].split()[0])) for row in rows] == steady, context
    assert bool(section) == bool(steady), context
    for row, (_, speed) in zip(rows, steady):
        if not is_safe(speed, speed):
            assert row[3:] == ["none", "none"], context
            continue
        slowest, fastest = (F(text.split()[0]) for text in row[3:])
        assert slowest <= speed <= fastest and slowest % tick == fastest % tick == 0, context
        assert is_safe(slowest, fastest) and not is_safe(speed, fastest + tick), context
        assert slowest == 0 or not is_safe(slowest - tick, speed), context


def dial_speeds(own, percent, step, tick):
    """Returns the speeds that a cue may take with a speedometer."""
    changes = {own * min(F(halves, 2), percent) / 100 // tick * tick for halves in range(201)}
    marks = {own}
    for tried in (own + way * change for change in changes - {0} for way in [-1, 1]):
        around = [tried // step * step, (tried // step + 1) * step]
        marks.add(min(around, key=lambda mark: (abs(mark - tried), abs(mark - own))))
    return [mark for mark in marks if abs(mark - own) <= own * percent / 100]


def keeps_direction(speeds, schedule):
    legs = zip(speeds, speeds[1:], schedule, schedule[1:])
    return all((b - a) * (new_b - new_a) >= 0 for a, b, new_a, new_b in legs)


def check_best(scene, suggested, context):
    """Checks that the suggestion is the combination of a shutter and a speedometer's marks that
    README.md says is picked."""
    (degrees, speeds), longest = scene.original, scene.longest
    angles = {degrees, longest, *(angle for angle in range(5, 360, 5) if degrees < angle < longest)}
    held = [(speed, len(list(cues))) for speed, cues in itertools.groupby(speeds)]
    schedules = [[]]
    for speed, cues in held:
        choices = dial_speeds(speed, scene.percent, scene.step, scene.tick())
        schedules = [before + [new] * cues for before in schedules for new in choices]
    schedules = [schedule for schedule in schedules if keeps_direction(speeds, schedule)]
    assert suggested[0] in angles and suggested[1] in schedules, context

    def outcome(angle, schedule):
        looks, risks = scene.model(angle, schedule)
        size = (angle - degrees) / F(5)
        size += sum(100 * abs(new - old) / old for old, new in zip(speeds, schedule) if old)
        return Outcome(len(looks), 2 * len(looks) + len(risks), size)

    own, found = outcome(*scene.original), outcome(*suggested)
    tried = [outcome(angle, schedule) for angle in angles for schedule in schedules]
    tried = [each for each in tried if own.misleading or not each.misleading]
    in_its_place = min(tried) if min(tried).score < own.score else own

    # Each part of a change is measured to within a millionth.
    error = F(len(speeds) + 1, 10000)
    lowest, least = min((each.score, each.size) for each in tried)
    picks = [each for each in tried if each.score == lowest and each.size - least <= error]
    is_dropped = any(4 * pick.misleading > 5 * own.misleading for pick in picks)
    is_in_its_place = found[:2] == in_its_place[:2] and found.size - in_its_place.size <= error
    assert found in picks or is_dropped and is_in_its_place, context


def check_decimals(report, context):
    """Checks that no setting is printed as a fraction if it has a decimal of up to 18 digits."""
    for text in re.findall(r"(\d+/\d+)(?:%| fps| deg| m/s| km/h| mph)", report):
        whole_digits = len(str(int(F(text))).lstrip("0"))
        assert (F(text) * F(10) ** (18 - whole_digits)).denominator > 1, context


def measured(rng, number):
    """Returns a number just below this one, to the 8 digits that a calculator would show."""
    return F(f"{float(number) * rng.uniform(0.99, 1):.8g}")


def drawn_scene(rng, leg_seconds, nudge=0, is_measured=False, is_fast=False, drift=None, step=None):
    fps = rng.choice([F(24), F(24), F(25), F(24000, 1001)])
    unit = rng.choice(list(SPEED_UNITS))
    degrees = rng.choice([F(90), F(864, 5), F(180), F(360)])
    longest = min(degrees + rng.choice([0, 17, 90]), 360)
    percent = rng.choice([F(0), F(13, 4), F(10)])
    if step:  # Every combination is tried, so there are few shutters. There's always room to move.
        longest, percent = min(longest, degrees + 7), percent or F(7)
    seconds = degrees / 360 / fps
    if is_measured:
        fps, seconds = measured(rng, fps), measured(rng, seconds)
        degrees = 360 * seconds * fps
    lines = [f"fps {fps}", f"shutter {seconds} s"]
    lines += [f"limit speed {percent}%", f"limit shutter {longest} deg"]
    if drift is not None:
        lines.append(f"drift {drift}%")

    wheels = {}
    for name in ["w0", "w1"][: rng.randint(1, 2)]:
        spokes, size = rng.choice([8, 12, 14]), rng.choice([100, 113, 300])
        if is_measured:
            size = measured(rng, size)
        measure, factor = rng.choice([("circumference", 1), ("diameter", F(355, 113))])
        lines.append(f"wheel {name} {spokes} spokes {measure} {size} cm")
        wheels[name] = F(size, 100) * factor / spokes

    # Most speeds put the first wheel exactly on the edge between two looks.
    one_spoke = wheels["w0"] * fps / SPEED_UNITS[unit]
    edges = [0, F(9, 20), F(1, 2), 1, F(21, 20), F(3, 2), 2]
    if is_fast:
        edges = [F(tenths, 10) * 360 / degrees for tenths in [9, 11, 18, 22, 27, 35]]
    pool = [one_spoke * edge for edge in rng.sample(edges, 2)] + [F(rng.randint(1, 3000), 100)]
    if drift:  # Or they're where an end of the drift is.
        pool = [speed / (1 + rng.choice([-1, 0, 1]) * drift / 100) for speed in pool]
    if nudge:
        pool = [abs(speed + rng.choice([-nudge, nudge])) for speed in pool]
    if is_measured:
        pool = [measured(rng, speed) for speed in pool]
    times = [sum(leg_seconds[:at]) for at in range(len(leg_seconds) + 1)]
    speeds = [rng.choice(pool) for _ in times]
    lines += [f"at {time} s speed {speed} {unit}" for time, speed in zip(times, speeds)]
    if step:
        lines.insert(rng.randint(0, len(lines)), f"speedometer {step} {unit}")
    frames = [int(time * fps + F(1, 2)) for time in times]
    return Scene(lines, fps, unit, wheels, frames, (degrees, speeds), percent, longest, drift, step)


def run_program(scene):
    with open("scene", "w") as file:
        file.write("\n".join(scene.lines))
    return subprocess.run([os.environ["PROGRAM"], "scene"], capture_output=True, text=True)


def read_report(text, scene):
    """Splits a report into its sections, and reads the shot that it suggests."""
    findings, _, safe_speeds = text.partition("SAFE SPEEDS")
    original, _, suggestion = findings.partition("SUGGESTION")
    original, _, at_risk = original.partition("AT RISK")
    suggestion, _, still_at_risk = suggestion.partition("STILL AT RISK")

    degrees, speeds = scene.original
    speeds = [F(v) for v in re.findall(rf"{scene.unit} +(\S+) {scene.unit}", suggestion)] or speeds
    if found := re.search(r"Open the shutter to (\S+) (deg|s)", suggestion):
        degrees = F(found[1]) if found[2] == "deg" else 360 * scene.fps / F(found[1][2:])
    return Report(original, at_risk, suggestion, still_at_risk, safe_speeds, (degrees, speeds))


def check_limits(scene, suggested, context):
    (degrees, speeds), (new_degrees, new_speeds) = scene.original, suggested
    assert degrees <= new_degrees <= scene.longest, context
    assert len(new_speeds) == len(speeds), context
    assert keeps_direction(speeds, new_speeds), context
    for old, new in zip(speeds, new_speeds):
        assert abs(new - old) <= old * scene.percent / 100, context
        assert not scene.step or new == old or new % scene.step == 0, context


def check_report(scene, report, context):
    before, risks_before = scene.model(*scene.original)
    check_section(report.original, before, scene.wheels, scene.fps, context)
    check_risks(report.at_risk, risks_before, scene.wheels, context)
    assert bool(report.suggestion) == bool(before or risks_before), context

    check_limits(scene, report.suggested, context)
    after, risks_after = scene.model(*report.suggested)
    check_section(report.suggestion, after, scene.wheels, scene.fps, context)
    check_risks(report.still_at_risk, risks_after, scene.wheels, context)
    is_better = 2 * len(after) + len(risks_after) < 2 * len(before) + len(risks_before)
    assert is_better or report.suggested == scene.original, context
    assert 4 * len(after) <= 5 * len(before), context

    if scene.step:
        steps = f"%, in steps of {float(scene.step):g} {scene.unit}, and"
        assert not report.suggestion or steps in report.suggestion, context
        check_best(scene, report.suggested, context)

    if scene.drift is None:
        assert not report.at_risk and not report.safe_speeds, context
    else:
        check_safe_speeds(report.safe_speeds, scene, report.suggested, context)


def check(rng, leg_seconds, **kind):
    """Returns whether a drawn scene was worked out. Only one with a nudge may be refused."""
    scene = drawn_scene(rng, leg_seconds, **kind)
    run = run_program(scene)
    context = "\n".join(scene.lines + [run.stdout, run.stderr])
    refusal = re.search(r"scene:(\d+): .*too many digits", run.stderr)
    if kind.get("nudge") and run.returncode == 1 and refusal and not run.stdout:
        assert re.search(r"\d{10}", scene.lines[int(refusal[1]) - 1]), context
        return False

    assert run.returncode == 0, context
    check_decimals(run.stdout, context)
    check_report(scene, read_report(run.stdout, scene), context)
    return True


for seed in range(200):
    rng = random.Random(seed)
    check(rng, [F(rng.choice([0, 3, 10, 25]), 10) for _ in range(rng.randint(0, 3))] + [1])

# These speeds are on the ends of the blurred ranges, or a hair off, and ramps cross several.
for seed in range(100):
    assert check(random.Random(seed), [F(1, 2), 0, 2], nudge=F(seed % 2, 10**8), is_fast=True)

# Every number has 8 digits, so their products are far too long for the machine's integers.
for seed in range(100):
    check(random.Random(seed), [F(1, 2), 0, 2], is_measured=True)

# The same kinds of scene with a drift, whose ends are often just on an edge, or a hair off.
for seed in range(160):
    rng = random.Random(seed)
    drift = rng.choice([F(0), F(1, 2), F(2), F(2), F(4), F(25), F(99)])
    kind = [{}, {"is_fast": True}, {"is_measured": True}, {"nudge": F(1, 10**6)}][seed % 4]
    assert check(rng, [F(1, 4), 0, F(1, 24), F(1, 2)], drift=drift, **kind)

# With a speedometer, whose step is finer than the search's, coarser, or wider than the limit.
for seed in range(100):
    rng = random.Random(seed)
    step = rng.choice([F(1, 1000), F(1, 50), F(1, 8), F(3, 10), F(1, 2), F(1), F(1), F(5)])
    kind = [{}, {"is_fast": True}, {"is_measured": True}, {"drift": F(2)}][seed % 4]
    legs = [F(1, 8), 0] if step >= 1 else [F(1, 12)]
    assert check(rng, legs, step=step, **kind)

# A take of twenty minutes, with a cue every half minute.
check(random.Random(1), [30] * 40)


def with_places(places):
    """A speed that misses an edge by a hair is judged exactly or refused, and never rounded."""
    nudge = F(1, 10**places)
    return [check(random.Random(seed), [F(1, 2), 1], nudge=nudge) for seed in range(20)]


assert all(with_places(3) + with_places(8))
assert any(with_places(12)) and any(with_places(15)) and any(with_places(17))
assert not any(with_places(19))
