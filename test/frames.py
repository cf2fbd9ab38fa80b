#!/usr/bin/env python3
# Checks that the frames which the built program, $PROGRAM, writes show what its report says. It
# finds the wheels by their hubs, and measures each one's spokes in both halves of every frame.
import cmath
import math
import os
import re
import subprocess

WIDTH, HEIGHT, ROAD = 960, 540, 405
HEADER = b"P6\n960 540\n255\n"
BRASS = bytes([0xE0, 0xB0, 0x50])
SPOKES = {"rear": 14, "front": 12}
GAPS = {"rear": 3.68 / 14, "front": 3 / 12}  # in meters

# It speeds up, jumps to a speed that freezes the front wheel, and slows into a blur and out again.
CUES = [(0, 0), (36, 7.2), (36, 6), (48, 6), (48, 16), (84, 9.6)]  # frames, and m/s
SCENE = """
fps 24
shutter 144 deg
wheel rear 14 spokes circumference 3.68 m
wheel front 12 spokes circumference 3 m
limit speed 12%
limit shutter 200 deg
""" + "".join(f"at {frame}/24 s speed {speed} m/s\n" for frame, speed in CUES)

# How far a wheel with each look seems to move in a frame, in spokes.
SEEMS = {"frozen": (0, 0), "crawling": (0, 0.05), "flickering": (0.45, 0.5), "backward": (-0.5, 0)}
UNLISTED = (0, 0.45)
TOLERANCE = 0.01


def read_frame(frame):
    with open(f"frames/frame-{frame:05}.ppm", "rb") as file:
        return file.read().removeprefix(HEADER)


def hubs(pixels, half):
    """Returns each wheel's center in one half of a frame, from left to right."""
    groups = []
    for x in range(half * WIDTH // 2, (half + 1) * WIDTH // 2):
        for y in range(200, ROAD):
            if pixels.startswith(BRASS, (y * WIDTH + x) * 3):
                if not groups or x - groups[-1][-1].real > 20:
                    groups.append([])
                groups[-1].append(complex(x + 0.5, y + 0.5))
    assert len(groups) == len(SPOKES), groups
    return [sum(group) / len(group) for group in groups]


def pattern(pixels, hub, spokes):
    """Returns the wave of dark spokes, as a complex number. It samples just the two gaps below the
    hub, since the plain behind them is one color, and the hills would add a wave of their own."""
    samples = []
    for part in [0.66, 0.7, 0.74, 0.78, 0.82]:
        for at in range(120):
            angle = math.pi / 2 + math.tau / spokes * (at - 59.5) / 60
            point = hub + cmath.rect(part * (ROAD - hub.imag), angle)
            red = pixels[(int(point.imag) * WIDTH + int(point.real)) * 3]
            samples.append((angle, ((red / 255 + 0.055) / 1.055) ** 2.4))
    return -sum(cmath.rect(light, angle * spokes) for angle, light in samples) / len(samples)


def exposures(speeds, degrees):
    """Returns the meters traveled before each frame's shutter opens, and while it's open."""
    found, road, time = [], 0, degrees / 360 / 24
    for (start, _), (end, _), first, last in zip(CUES, CUES[1:], speeds, speeds[1:]):
        for step in range(end - start):
            gain = (last - first) / (end - start)
            speed = first + gain * step
            found.append((road, speed * time + gain * 24 * time * time / 2))
            road += (speed + gain / 2) / 24
    return found


def listed(section, name):
    rows = re.findall(rf"^{name} +(\d+)(?:-(\d+))? +\S+ +(\w+)", section, re.M)
    return {frame: look for a, b, look in rows for frame in range(int(a), int(b or a) + 1)}


def around(turn):
    return turn - round(turn)


def check(frames, half, section, speeds, degrees):
    """Returns the looks that it saw."""
    seen = set()
    for hub, (name, spokes) in zip(hubs(frames[0], half), SPOKES.items()):
        looks, places = listed(section, name), {}
        for frame, (road, blur) in enumerate(exposures(speeds, degrees)):
            wave, smear = pattern(frames[frame], hub, spokes), blur / GAPS[name]
            context = f"half {half}, {name}, frame {frame}"
            if 0.9 <= smear <= 1.1 or 1.8 <= smear <= 2.2 or smear >= 2.7:
                assert abs(wave) < 0.015, context  # A sharp wheel's is about 0.12.
                assert looks.get(frame) in [None, "frozen"], context
                seen.add("blurred")
            elif smear < 0.85 or 1.2 < smear < 1.7:  # Elsewhere the spokes are too faint to place.
                # The wave peaks in the middle of the smear, and a look is about where that starts.
                # Past a whole gap, it peaks in the middle of where two smears overlap.
                assert abs(wave) > 0.01, context
                places[frame] = cmath.phase(wave) / math.tau - smear % 1 / 2
                assert abs(around(places[frame] - road / GAPS[name])) < TOLERANCE, context

        for frame in places.keys() & {later - 1 for later in places}:
            low, high = SEEMS[looks[frame]] if frame in looks else UNLISTED
            error = around(places[frame + 1] - places[frame] - (low + high) / 2)
            assert abs(error) < (high - low) / 2 + TOLERANCE, f"half {half}, {name}, frame {frame}"
            seen.add(looks.get(frame, "forward"))
    return seen


with open("scene", "w") as file:
    file.write(SCENE)
report = subprocess.run(
    [os.environ["PROGRAM"], "scene", "--out", "frames"], capture_output=True, text=True, check=True
).stdout
original, _, suggestion = report.partition("SUGGESTION")
new_speeds = [float(speed) for speed in re.findall(r"m/s +(\S+) m/s", suggestion)]
new_degrees = float(re.search(r"Open the shutter to (\S+) deg", suggestion)[1])
frames = [read_frame(frame) for frame in range(CUES[-1][0])]

left = check(frames, 0, original, [speed for _, speed in CUES], 144)
right = check(frames, 1, suggestion, new_speeds, new_degrees)
assert left == {"forward", "blurred", *SEEMS}, left
assert right >= {"forward", "blurred", "backward"}, right
