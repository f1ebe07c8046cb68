#!/usr/bin/env python3
"""Types forms into the built program, $PROGRAM, and judges each printed request by a plain model.

The model works in floating point from the instrument's tables, and shares no code with the program.
"""
import fcntl
import math
import os
import pty
import random
import re
import select
import struct
import subprocess
import termios
from collections import Counter

# Zero point, extinction, image width, and the dark, gray and bright sky.
FILTERS = {
    "u": (24.6, 0.50, 1.12, (22.4, 20.6, 18.2)),
    "g": (26.6, 0.18, 1.05, (22.2, 21.0, 18.9)),
    "r": (26.5, 0.10, 1.00, (21.2, 20.6, 19.2)),
    "i": (26.1, 0.06, 0.96, (20.3, 20.0, 19.0)),
    "z": (25.2, 0.05, 0.93, (19.0, 18.9, 18.4)),
}
POINTS = [4, 5, 9, 1, 2]  # in the order that Space steps through them
READOUTS = [(4, 42), (9, 12)]  # noise and seconds
PATTERN_NAMES = ["box", "dice", "grid", "stare", "pair"]
READOUT_NAMES = ["slow", "fast"]
MOON_NAMES = ["dark", "gray", "bright"]
LIMIT = 90_000
EVEN = 10  # Shorter exposures are lengthened to this many seconds, as far as is safe.

# The program rounds extinction to 0.01 mag, and the aperture to whole pixels, both to the safe side.
ROUNDING = 10 ** 0.004


def star(name, magnitude, airmass, cloud):
    zero_point, extinction, _, _ = FILTERS[name]
    return 10 ** (0.4 * (zero_point - magnitude - extinction * airmass - cloud))


def background(form, name):
    zero_point, _, _, skies = FILTERS[name]
    return 10 ** (0.4 * (zero_point - skies[form["moon"]])) / 25 + 18 / 3600


def peak_rate(form, name, share_of_pixel):
    target, neighbor, _ = form["bands"][name]
    stars = sum(star(name, each, min(form["airmass"]), 0) for each in (target, neighbor) if each is not None)
    sigma = min(form["seeing"]) * FILTERS[name][2] * 5 / math.sqrt(8 * math.log(2))
    return stars * share_of_pixel(sigma) + background(form, name)


def true_share(sigma):
    return math.erf(0.5 / sigma / math.sqrt(2)) ** 2


def center_share(sigma):
    return 1 / (2 * math.pi * sigma**2)


def cautious_share(sigma):
    return 1.0001 * ROUNDING * center_share(sigma)


def signal_to_noise(form, name, seconds, count, dimming=1):
    rate = star(name, form["bands"][name][0], max(form["airmass"]), form["cloud"]) * 15 / 16 / dimming
    pixels = math.ceil(3.1416 * (max(form["seeing"]) * FILTERS[name][2] * 5) ** 2)
    signal = rate * seconds * count
    per_pixel = background(form, name) * seconds + READOUTS[form["readout"]][0] ** 2
    flat_field = (signal / 100) ** 2 / POINTS[form["pattern"]]
    return signal / math.sqrt(signal + count * pixels * per_pixel + flat_field)


def print_request(form):
    keys = "\x1b[A" * 6 + "\x1b[D" + "M31\t{}\t{}\t{}\t{}\t{}\t".format(*form["seeing"], form["hours"], *form["airmass"])
    keys += "".join(" " * form[choice] + "\t" for choice in ("pattern", "moon", "readout"))
    keys += f"{form['cloud']}\t"
    for name, (target, neighbor, goal) in form["bands"].items():
        keys += "h" if name in form["held"] else ""
        keys += " \t" if name in "uz" else "\t"  # These two start out unused.
        keys += "{}\t{}\t{}".format(target, "\x1b[3~" if neighbor is None else neighbor, goal)
        keys += "\r" if name == "z" else "\t"
    keys += "fq" if form["fitting"] else "q"

    keyboard, terminal = pty.openpty()
    fcntl.ioctl(terminal, termios.TIOCSWINSZ, struct.pack("4H", 24, 80, 0, 0))
    program = subprocess.Popen(
        [os.environ["PROGRAM"]], stdin=terminal, stdout=subprocess.PIPE, start_new_session=True,
        preexec_fn=lambda: fcntl.ioctl(0, termios.TIOCSCTTY, 0),
    )
    screen = b""
    while b"Kestrel" not in screen:
        assert select.select([keyboard], [], [], 30)[0], "the form didn't appear"
        screen += os.read(keyboard, 65536)

    os.write(keyboard, keys.encode())
    while program.stdout not in (ready := select.select([keyboard, program.stdout], [], [], 30)[0]):
        assert ready, "it didn't quit"
        os.read(keyboard, 65536)

    printed = program.stdout.read().decode()
    assert program.wait() == 0
    os.close(keyboard)
    os.close(terminal)
    return printed


def clock(seconds):
    return f"{seconds // 3600}:{seconds // 60 % 60:02}:{seconds % 60:02}"


def judge_setup(form, printed):
    lines = [" ".join(line.split()) for line in printed.splitlines()]
    assert lines[0] == "EXPOSURE REQUEST for M31"
    assert "Seeing {:.2f} to {:.2f} arcsec".format(*sorted(form["seeing"])) in lines
    assert "Airmass {:.2f} to {:.2f}".format(*sorted(form["airmass"])) in lines
    assert f"Sky {MOON_NAMES[form['moon']]}, with up to {form['cloud']:.2f} mag of cloud" in lines
    assert f"Readout {READOUT_NAMES[form['readout']]}" in lines
    assert f"Pattern {PATTERN_NAMES[form['pattern']]}, in arcsec east and north of the target:" in lines


def judge_estimates(form, printed, name, seconds, count):
    """The S/N and the peak that are printed err to the safe side, by no more than the roundings."""
    row = re.search(rf"^{name} +\d+\.\d\d .*", printed, re.MULTILINE)[0].split()
    ratio, peak = float(row[4]), int(row[7].rstrip("%"))
    assert signal_to_noise(form, name, seconds, count, ROUNDING) - 0.1 <= ratio
    assert ratio <= signal_to_noise(form, name, seconds, count) * (1 + 1e-9)
    assert 100 * seconds * peak_rate(form, name, true_share) / LIMIT <= peak
    assert peak <= 100 * seconds * peak_rate(form, name, cautious_share) / LIMIT + 1


def clear_distance(form, name):
    """In tenths of an arcsecond, before it's rounded up."""
    target, neighbor, goal = form["bands"][name]
    k = 0 if neighbor is None else 10 * goal * 10 ** (0.4 * (target - neighbor))
    return 10 * max(form["seeing"]) * FILTERS[name][2] * (1 + math.sqrt(math.log2(k) / 4)) if k > 1 else None


def judge_distances(form, printed, planned):
    expected = [(name, f"{math.ceil(tenths) / 10:.1f}") for name in planned if (tenths := clear_distance(form, name))]
    assert re.findall(r"in (\w): the S/N needs the neighbor at least (\S+) arcsec away", printed) == expected
    assert printed.count("distance") == len(expected)


def working_form(entered, printed):
    """The form with the working goals that were printed, or the starting goal of a filter that has none."""
    assert ("fitted to the award" in printed) == entered["fitting"]
    if not entered["fitting"]:
        return entered

    bands = {}
    for name, (target, neighbor, goal) in entered["bands"].items():
        is_held = name in entered["held"]
        row = re.search(rf"^{name} +{goal} +(\d+){'  held' if is_held else ''}$", printed, re.MULTILINE)
        assert bool(row) == (f"to filter {name}" in printed)
        working = int(row[1]) if row else goal if is_held else 1
        assert working == goal or not is_held
        assert (f"in {name} was lowered from {goal} to {working}." in printed) == (bool(row) and working < goal)
        bands[name] = (target, neighbor, working)

    return {**entered, "bands": bands}


def longest_safe(form, name, share_of_pixel):
    return min(900, int(LIMIT / peak_rate(form, name, share_of_pixel)))


def can_reach(form, name, goal, within, overhead):
    """Whether some plan, once lengthened, reaches the goal within this many seconds, even with the program's caution."""
    points = POINTS[form["pattern"]]
    shortest = min(EVEN, longest_safe(form, name, center_share))
    for seconds in range(1, longest_safe(form, name, cautious_share) + 1):
        most = int(min(within / (max(seconds, shortest) + overhead), 999)) // points * points
        if most > 0 and signal_to_noise(form, name, seconds, most, ROUNDING) >= goal:
            return True

    return False


def judge(entered, printed, seen):
    form = working_form(entered, printed)
    judge_setup(form, printed)
    points = POINTS[form["pattern"]]
    overhead = READOUTS[form["readout"]][1] + (8 if points > 1 else 0)
    runs = {name: (int(count), int(seconds))
            for name, count, seconds in re.findall(r"to filter (\w)\n.*Expose (\d+) × (\d+) s", printed)}
    judge_distances(form, printed, runs)
    assert re.findall(r"in (\w) may be unevenly lit", printed) == [name for name in runs if runs[name][1] < EVEN]
    total = 300 if runs else 0
    for name, (_, _, goal) in form["bands"].items():
        assert (name in runs) != (f"S/N {goal} can't be reached in {name}" in printed)
        seen["planned" if name in runs else "unreachable"] += 1
        if name in runs:
            count, seconds = runs[name]
            assert seconds * peak_rate(form, name, true_share) <= LIMIT
            assert seconds >= min(EVEN, longest_safe(form, name, cautious_share))
            if seconds <= EVEN:
                seen["at 10 s" if seconds == EVEN else "kept short"] += 1
            assert count % points == 0 and 1 <= count <= 999 and 1 <= seconds <= 900
            assert signal_to_noise(form, name, seconds, count) >= goal * (1 - 1e-9)
            judge_estimates(form, printed, name, seconds, count)
            total += 35 + count * (seconds + overhead)

        quicker = count * (seconds + overhead) - 1 if name in runs else math.inf
        assert not can_reach(form, name, goal, quicker, overhead)

    assert not runs or re.search(rf"^Total +{clock(total)}$", printed, re.MULTILINE)
    spare = round(form["hours"] * 3600) - total
    for name, (count, seconds) in runs.items():
        if form["fitting"] and name not in form["held"]:
            goal = form["bands"][name][2]
            assert spare >= 0 or goal == 1
            assert not can_reach(form, name, goal + 1, count * (seconds + overhead) + spare, overhead)

    is_lowered = any(form["bands"][name][2] < entered["bands"][name][2] for name in runs)
    verdict = "INCOMPLETE" if len(runs) < 5 else "TOO LONG" if spare < 0 else "REDUCED" if is_lowered else "FITS"
    assert f"\n{verdict}: " in printed
    seen[verdict] += 1


def random_form(draw):
    def between(low, high):
        return round(draw.uniform(low, high), 2)

    faintest = draw.choice([20, 23, 27])
    return {
        "seeing": (between(0.3, 2), between(0.3, 2)), "airmass": (between(1, 3), between(1, 3)),
        "cloud": between(0, 1), "hours": between(0, 4),
        "pattern": draw.randrange(5), "moon": draw.randrange(3), "readout": draw.randrange(2),
        "bands": {name: (between(14, faintest), draw.choice([None, between(10, 20)]), draw.randint(1, 110))
                  for name in FILTERS},
    }


def extreme_forms():
    for seeing, airmass, cloud, moon in [(0.3, 1, 0, 0), (5, 3, 3, 2)]:
        for band in [(8, 0, 1), (8, None, 299), (30, 30, 1), (30, None, 1000)]:
            yield {
                "seeing": (seeing, seeing), "airmass": (airmass, airmass), "cloud": cloud, "hours": 1000,
                "pattern": 2, "moon": moon, "readout": 0, "bands": dict.fromkeys(FILTERS, band),
            }


def all_forms(draw):
    # This is the longest fit, as every filter rises to 299 and may take any length of exposure.
    longest = {
        "seeing": (5, 5), "airmass": (1, 1), "cloud": 0, "hours": 1000,
        "pattern": 2, "moon": 0, "readout": 0, "bands": dict.fromkeys(FILTERS, (18, None, 1000)),
    }
    for form in [longest, *extreme_forms(), *(random_form(draw) for _ in range(60))]:
        held = [name for name in FILTERS if form is not longest and draw.random() < 0.2]
        for fitting in (False, True):
            yield {**form, "held": held, "fitting": fitting}


seen = Counter()
for form in all_forms(random.Random(1)):
    printed = print_request(form)
    try:
        judge(form, printed, seen)
    except AssertionError:
        print(form, printed, sep="\n")
        raise

print(dict(seen))
assert len(seen) == 8, "some outcome was never tried"
