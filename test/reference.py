#!/usr/bin/env python3
"""Compares $PROGRAM with a plain calculation in megabytes and seconds, on random cameras.

It goes all the way from a description's text to every word of the report, so it covers the reading
and the layout, which the proofs leave out.
"""
import itertools
import math
import os
import random
import subprocess
from collections import Counter
from decimal import Decimal
from fractions import Fraction
from types import SimpleNamespace

MILLIONTH = Fraction(1, 10**6)
BYTE = Fraction(1, 10**6)

# How often the reports had each of the cases that few cameras reach.
seen = Counter()


class Camera(SimpleNamespace):
    measured = []  # These are the positions of the scenes that are written as shots.
    grain = None
    direction = math.ceil  # This is the way that a grain rounds.

    def changed(self, **changes):
        return Camera(**{**vars(self), **changes})

    def rounded(self, amount):
        return self.direction(amount / self.grain) * self.grain if self.grain else amount


def short_camera(rng):
    """Returns a camera with a short burst, and numbers that aren't round."""
    rate, ticks = Fraction(rng.choice(["10", "12.5", "29.97"])), rng.randint(1, 3)
    tick = 1 / (rate * ticks)
    burst = rng.randint(1, 6)

    def scene():
        weights = [rng.randint(1, 4) for _ in range(rng.randint(1, 3))]
        return [(Fraction(rng.randint(2, 24), 2), Fraction(w, sum(weights))) for w in weights]

    def card():
        spells = [tick * Fraction(rng.randint(2, 12), 2) for _ in range(2)]
        return SimpleNamespace(
            speed=rng.randint(0, 150),
            spells=rng.choice([spells, spells, None]),
            start=rng.choice(["writing", "paused", "either"]),
        )

    return Camera(
        buffer=Fraction(rng.randint(8, 60), 2), rate=rate, ticks=ticks, tick=tick, burst=burst,
        confidence=Fraction(rng.choice([1, 50, 75, 99, 100]), 100),
        target=rng.randint(1, burst), step=Fraction(rng.choice([1, 2, 7]), 2),
        scenes=[scene() for _ in range(rng.randint(1, 2))],
        cards=[card() for _ in range(rng.randint(1, 2))],
    )


def rare_camera(rng):
    """Returns a camera with a long burst, whose stalls come from rare sizes and rare pauses."""
    ticks, burst = rng.randint(1, 2), rng.randint(7, 40)
    tick = Fraction(1, 10 * ticks)

    def rare():  # These lie on both sides of 0.0001%, and on it.
        return Fraction(rng.choice([1, 1, 3, 7]), 10 ** rng.choice([2, 4, 6, 6, 7, 7, 9]))

    def scene():
        usual, unusual = rng.choice([((1, 3), (4, 14))] * 4 + [((4, 9), (1, 2))])
        sizes = [(Fraction(rng.randint(*unusual)), rare()) for _ in range(rng.randint(0, 2))]
        sizes.append((Fraction(rng.randint(*usual)), 1 - sum(chance for _, chance in sizes)))
        rng.shuffle(sizes)
        return sizes

    def card():
        return SimpleNamespace(
            speed=rng.randint(1, 5) * 10,
            spells=rng.choice([[tick / rare(), tick * rng.randint(1, 6)]] * 3 + [None]),
            start=rng.choice(["writing", "either", None]),
        )

    return Camera(
        buffer=Fraction(rng.randint(4, 16)), rate=Fraction(10), ticks=ticks, tick=tick, burst=burst,
        confidence=1 - rng.choice([0, rare(), rare(), 5 * rare()]),
        target=rng.randint(1, min(burst, 12)), step=Fraction(rng.choice([1, 4])),
        scenes=[scene() for _ in range(rng.randint(1, 2))],
        cards=[card() for _ in range(rng.randint(1, 2))],
    )


def borderline_camera(rng):
    """Returns a camera with a short burst, whose spells last for about 10 ticks."""
    camera = short_camera(rng)
    for card in camera.cards:
        card.spells = [camera.tick * rng.choice([Fraction(99, 10), 10, 10, 11]) for _ in range(2)]
    return camera


def measured_camera(rng):
    """Returns a camera with a short burst, and shots that are given to the byte in some scenes."""
    camera = short_camera(rng)
    camera.measured = rng.choice([[0], [1], [0, 1], [0, 1]])
    for index in set(camera.measured) & set(range(len(camera.scenes))):
        sizes = [rng.randint(1, 12) + rng.choice([0, -1, 1, 456_789]) * BYTE for _ in range(3)]
        shots = rng.choices(sizes, k=rng.randint(1, 7))
        camera.scenes[index] = [(shot, Fraction(1, len(shots))) for shot in shots]
    return camera


def grainy_camera(rng):
    """Returns any of those cameras with a grain, which may be finer or larger than all else."""
    camera = rng.choice([short_camera, rare_camera, measured_camera, measured_camera])(rng)
    camera.grain = Fraction(rng.choice(["0.000001", "0.3", "0.5", "1", "1", "2", "2.5", "7", "40"]))
    return camera


def describe(camera):
    lines = [
        f"buffer {camera.buffer * 1000} kB", f"frame-rate {camera.rate} fps",
        f"ticks-per-frame {camera.ticks}", f"burst {camera.burst}", f"target {camera.target}",
        f"confidence {camera.confidence * 100}%", f"memory-step {camera.step} MB",
    ]
    for index, scene in enumerate(camera.scenes):
        lines += [f"scene s{index}"] + [
            f"shot {size / BYTE} B" if index in camera.measured else f"size {size} MB {chance}"
            for size, chance in scene
        ]
    for index, card in enumerate(camera.cards):
        lines += [f"card c{index}", f"speed {card.speed} MB/s"]
        if card.spells:
            lines += [f"writes-for {card.spells[0]} s", f"pauses-for {card.spells[1] * 1000} ms"]
            lines += [f"starts {card.start}"] if card.start else []
    lines += [f"grain {camera.grain} MB"] if camera.grain else []
    return "\n".join(lines)


def stalls(camera, scene, card, buffer):
    """Returns the chance that each frame is the first delayed one."""
    paused, changes = 0, [0, 0]
    if card.spells:
        paused = {"writing": 0, "paused": 1}.get(card.start, card.spells[1] / sum(card.spells))
        changes = [camera.tick / spell for spell in card.spells]

    states, result = {(0, False): 1 - paused, (0, True): paused}, []
    for _ in range(camera.burst):
        before, states, stall = states, Counter(), Fraction(0)
        for (used, is_paused), chance in before.items():
            for size, odds in scene:
                filled = camera.rounded(used) + camera.rounded(size)
                if filled > buffer:
                    stall += chance * odds
                else:
                    states[filled, is_paused] += chance * odds
        result.append(stall)

        for _ in range(camera.ticks):
            before, states = states, Counter()
            for (used, is_paused), chance in before.items():
                left = used if is_paused else max(0, used - card.speed * camera.tick)
                states[left, is_paused] += chance * (1 - changes[is_paused])
                states[left, not is_paused] += chance * changes[is_paused]
    return result


def all_stalls(camera, buffer):
    return [stalls(camera, scene, card, buffer) for scene in camera.scenes for card in camera.cards]


def count(camera, pairs):
    return max(
        frames for frames in range(camera.burst + 1)
        if all(1 - sum(pair[:frames]) >= camera.confidence for pair in pairs)
    )


def chance_text(chance, rounding, exact):
    if exact:
        return str(chance)
    if chance in (0, 1):
        return f"{chance * 100}%"
    side = "a stall" if rounding is math.ceil else "lasting"
    if chance < MILLIONTH:
        seen[f"{side} is nearly impossible"] += 1
        return "<0.0001%"
    if chance > 1 - MILLIONTH:
        seen[f"{side} is nearly certain"] += 1
        return ">99.9999%"
    return f"{Decimal(rounding(chance / MILLIONTH)) / 10**4:.4f}%"


def decimal_text(number):
    return f"{(Decimal(number.numerator) / number.denominator).normalize():f}"


def frames_text(frames):
    return "1 frame" if frames == 1 else f"{frames} frames"


def row_ranges(pair, own_count, exact):
    """Returns each row's first and last frame, by the rules in NOTES.md."""
    def kind(frame):
        chance = pair[frame - 1]
        return "none" if chance == 0 else "tiny" if chance < MILLIONTH and not exact else frame

    rows = [[1, 1]]
    for frame in range(2, len(pair) + 1):
        if sum(pair[:frame - 1]) == 1:
            seen["a table ends early"] += 1
            break
        if kind(frame) != kind(frame - 1):
            rows.append([frame, frame])
        elif frame - 1 == own_count:
            seen["the count parts tiny chances"] += kind(frame) == "tiny"
            rows.append([frame, frame])
        else:
            rows[-1][1] = frame
    return rows


def table_lines(pair, own_count, exact):
    rows = row_ranges(pair, own_count, exact)
    likeliest = max(sum(pair[first - 1:last]) for first, last in rows)
    lines = ["Frame First delayed None delayed yet"]
    for first, last in rows:
        stall = sum(pair[first - 1:last])
        if first < last and stall > 0:
            seen["tiny chances " + ("stay tiny" if stall < MILLIONTH else "add up to show")] += 1
        lines.append(" ".join([
            str(first) if first == last else f"{first}-{last}",
            chance_text(stall, math.ceil, exact),
            chance_text(1 - sum(pair[:last]), math.floor, exact),
            "" if exact or likeliest < MILLIONTH else "#" * (30 * stall // likeliest),
        ]))
    return lines + [f"none {chance_text(1 - sum(pair), math.floor, exact)}"]


def coarse_cards(camera, ticks):
    return [
        index for index, card in enumerate(camera.cards)
        if card.spells and min(card.spells) * camera.rate * ticks < 10
    ]


def caution_lines(camera):
    coarse = coarse_cards(camera, camera.ticks)
    seen[f"{len(coarse)} of {len(camera.cards)} cards are coarse"] += 1
    if not coarse:
        return []
    least = next(ticks for ticks in itertools.count(1) if not coarse_cards(camera, ticks))
    return [
        "",
        *(f"Caution: card c{at} has a spell that averages fewer than 10 ticks" for at in coarse),
        f"Bursts may be shorter than shown, so raise ticks-per-frame to {least} or more",
    ]


def range_lines(counts, extras):
    def span(ends):
        low, high = map(decimal_text, sorted(ends))
        return low if low == high else f"from {low} to {high}"

    seen["the count is " + ("known" if counts[0] == counts[1] else "a range")] += 1
    seen["the memory is " + ("known" if extras[0] == extras[1] else "a range")] += 1
    return [
        f"Without the grain, the count would be {span(counts)}",
        f"Without the grain, the extra memory would be {span(extras)} MB",
    ]


def report_lines(camera, pairs, extra, down, exact):
    """`down` has the pairs and the extra memory of the rounded-down burst, if there's a grain."""
    lines = [
        f"Bursts of {frames_text(camera.burst)} at {decimal_text(camera.rate)} fps, "
        f"with a buffer of {decimal_text(camera.buffer)} MB"
    ]
    lines += [f"Rounded up to a grain of {decimal_text(camera.grain)} MB"] if down else []
    summary = [f"Scene Card Count {'At most' if down else ''} Reaches {camera.target}"]
    for index, pair in enumerate(pairs):
        scene, card = divmod(index, len(camera.cards))
        own_count = count(camera, [pair])
        lines += ["", f"Scene s{scene}, card c{card}", *table_lines(pair, own_count, exact)]
        reaches = chance_text(1 - sum(pair[:camera.target]), math.floor, exact)
        at_most = count(camera, [down.pairs[index]]) if down else ""
        summary.append(f"s{scene} c{card} {own_count} {at_most} {reaches}")

    advertised = count(camera, pairs)
    memory = f"{decimal_text(extra)} MB, for a buffer of {decimal_text(camera.buffer + extra)} MB"
    ranges = down and range_lines((advertised, count(camera, down.pairs)), (extra, down.extra))
    return lines + [
        "", *summary, "",
        f"Advertised count at {decimal_text(camera.confidence * 100)}% confidence: "
        + frames_text(advertised) + (", which is the whole burst" * (advertised == camera.burst)),
        f"Extra memory to advertise {frames_text(camera.target)}: {memory if extra else 'none'}",
        *(ranges or []), *caution_lines(camera),
    ]


def first_number(lines, start):
    """Returns the first number that follows these words, on the line that begins with them."""
    [line] = [line for line in lines if line.startswith(start)]
    answer = line[len(start):].replace("from", "").split()[0]
    return Fraction(0 if answer == "none" else answer)


def checked_extra_memory(camera, extra):
    """Returns the extra memory that a report gives, once it's seen to be the least that will do."""
    shorter = camera.changed(burst=camera.target)

    def is_enough(more):
        return count(shorter, all_stalls(shorter, camera.buffer + more)) == camera.target

    assert extra >= 0 and extra % camera.step == 0 and is_enough(extra)
    assert extra == 0 or not is_enough(extra - camera.step)
    return extra


def warning(camera):
    """Returns all that a run should print on standard error."""
    for index, scene in enumerate(camera.scenes):
        sizes = {int(size / BYTE) for size, _ in scene}
        if len(sizes) >= 2 and camera.buffer / BYTE // math.gcd(*sizes) >= 10_000:
            seen["a fine scene has a grain" if camera.grain else f"scene {index} is named"] += 1
            return "" if camera.grain else (
                f'stutter: scene "s{index}" has fine sizes and no grain, so this may take minutes '
                'and gigabytes; try a line such as "grain 1 MB"\n'
            )
    return ""


def run(camera, *options):
    command = [os.environ["PROGRAM"], *options, "-"]
    done = subprocess.run(command, input=describe(camera), text=True, capture_output=True)
    assert (done.returncode, done.stderr) == (0, warning(camera)), (done.returncode, done.stderr)
    return done.stdout.splitlines()


def check(camera):
    """Returns the odds and the extra memory that the report was seen to have."""
    reports = {False: run(camera), True: run(camera, "--exact")}

    def found(burst, start):
        extra = checked_extra_memory(burst, first_number(reports[False], start))
        return SimpleNamespace(pairs=all_stalls(burst, camera.buffer), extra=extra)

    shown = found(camera, f"Extra memory to advertise {frames_text(camera.target)}:")
    down = camera.grain and found(
        camera.changed(direction=math.floor), "Without the grain, the extra memory would be"
    )
    for exact, lines in reports.items():
        expected = report_lines(camera, shown.pairs, shown.extra, down, exact)
        assert len(lines) == len(expected), (lines, expected)
        for line, wanted in zip(lines, expected):
            assert line.split() == wanted.split(), (line, wanted)
        check_each_card(camera, lines, ["--exact"] if exact else [])
    if down:
        check_is_safe(camera, shown, down)
    return shown


def check_each_card(camera, whole, options):
    """Compares each card's report with the whole one, which has been seen to be right."""
    def parts(lines):
        blocks = "\n".join(lines).split("\n\n")
        at = next(at for at, block in enumerate(blocks) if block.startswith("Scene  "))
        rows = [row.split() for row in blocks[at].splitlines()]
        return blocks[0], blocks[1:at], rows, blocks[at + 1:]

    opening, tables, (headings, *rows), ending = parts(whole)
    if len(camera.cards) > 1:
        ending[0] = "The lines below cover every card, including those not shown\n" + ending[0]
    for card in (f"c{index}" for index in range(len(camera.cards))):
        own_tables = [table for table in tables if f", card {card}\n" in table]
        own_rows = [row for row in rows if row[1] == card]
        cut = run(camera, "--card", card, *options)
        assert parts(cut) == (opening, own_tables, [headings, *own_rows], ending), (card, cut)
        if min(int(row[2]) for row in rows) < min(int(row[2]) for row in own_rows):
            seen["a hidden card sets the count" + (", with a grain" if camera.grain else "")] += 1


def check_is_safe(camera, up, down):
    """Takes the grain out of the description, and compares the program's two reports."""
    plain = check(camera.changed(grain=None))
    assert down.extra <= plain.extra <= up.extra
    for high, middle, low in zip(up.pairs, plain.pairs, down.pairs):
        assert count(camera, [high]) <= count(camera, [middle]) <= count(camera, [low])
        for frame in range(camera.burst):
            assert sum(high[:frame + 1]) >= sum(middle[:frame + 1])
            seen["a grain raises one frame's chance"] += high[frame] > middle[frame]
            seen["a grain lowers one frame's chance"] += high[frame] < middle[frame]


for make_camera, cameras in [
    (short_camera, 200), (rare_camera, 120), (borderline_camera, 40), (measured_camera, 40),
    (grainy_camera, 120),
]:
    for seed in range(cameras):
        camera = make_camera(random.Random(seed))
        try:
            check(camera)
        except Exception:
            print(f"The report is wrong for this camera:\n{describe(camera)}")
            raise

# A change to the cameras mustn't leave any of these untried.
for case in [
    "tiny chances stay tiny", "tiny chances add up to show", "the count parts tiny chances",
    "a table ends early",
    "a stall is nearly impossible", "a stall is nearly certain",
    "lasting is nearly impossible", "lasting is nearly certain",
    "0 of 2 cards are coarse", "1 of 2 cards are coarse", "2 of 2 cards are coarse",
    "the count is known", "the count is a range", "the memory is known", "the memory is a range",
    "a grain raises one frame's chance", "a grain lowers one frame's chance",
    "a hidden card sets the count", "a hidden card sets the count, with a grain",
    "scene 0 is named", "scene 1 is named", "a fine scene has a grain",
]:
    assert seen[case] >= 3, (case, seen)
