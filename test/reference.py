#!/usr/bin/env python3
"""Compares $PROGRAM with a plain calculation in megabytes and seconds, on random small cameras.

The proofs start from whole ticks and end at exact numbers. This covers the way there from a
description, and the way back to a report.
"""
import math
import os
import random
import subprocess
from collections import Counter
from fractions import Fraction
from types import SimpleNamespace


def random_camera(rng):
    rate, ticks = Fraction(rng.choice(["10", "12.5", "29.97"])), rng.randint(1, 3)
    tick = 1 / (rate * ticks)
    burst = rng.randint(1, 6)

    def scene():
        weights = [rng.randint(1, 4) for _ in range(rng.randint(1, 3))]
        return [(Fraction(rng.randint(2, 24), 2), Fraction(w, sum(weights))) for w in weights]

    def card():
        spells = [tick * Fraction(rng.randint(2, 12), 2) for _ in range(2)]
        return SimpleNamespace(
            speed=rng.randint(0, 150),
            spells=rng.choice([spells, spells, None]),
            start=rng.choice(["writing", "paused", "either"]),
        )

    return SimpleNamespace(
        buffer=Fraction(rng.randint(8, 60), 2), rate=rate, ticks=ticks, tick=tick, burst=burst,
        confidence=Fraction(rng.choice([1, 50, 75, 99, 100]), 100),
        target=rng.randint(1, burst), step=Fraction(rng.choice([1, 2, 7]), 2),
        scenes=[scene() for _ in range(rng.randint(1, 2))],
        cards=[card() for _ in range(rng.randint(1, 2))],
    )


def describe(camera):
    lines = [
        f"buffer {camera.buffer * 1000} kB", f"frame-rate {camera.rate} fps",
        f"ticks-per-frame {camera.ticks}", f"burst {camera.burst}", f"target {camera.target}",
        f"confidence {camera.confidence * 100}%", f"memory-step {camera.step} MB",
    ]
    for index, scene in enumerate(camera.scenes):
        lines += [f"scene s{index}"] + [f"size {size} MB {chance}" for size, chance in scene]
    for index, card in enumerate(camera.cards):
        lines += [f"card c{index}", f"speed {card.speed} MB/s"]
        if card.spells:
            lines += [f"writes-for {card.spells[0]} s", f"pauses-for {card.spells[1] * 1000} ms"]
            lines += [f"starts {card.start}"]
    return "\n".join(lines)


def stalls(camera, scene, card, buffer):
    """Returns the chance that each frame is the first delayed one."""
    paused, changes = 0, [0, 0]
    if card.spells:
        paused = {"writing": 0, "paused": 1, "either": card.spells[1] / sum(card.spells)}[card.start]
        changes = [camera.tick / spell for spell in card.spells]

    states, result = {(0, False): 1 - paused, (0, True): paused}, []
    for _ in range(camera.burst):
        before, states, stall = states, Counter(), Fraction(0)
        for (used, is_paused), chance in before.items():
            for size, odds in scene:
                if used + size > buffer:
                    stall += chance * odds
                else:
                    states[used + size, is_paused] += chance * odds
        result.append(stall)

        for _ in range(camera.ticks):
            before, states = states, Counter()
            for (used, is_paused), chance in before.items():
                left = used if is_paused else max(0, used - card.speed * camera.tick)
                states[left, is_paused] += chance * (1 - changes[is_paused])
                states[left, not is_paused] += chance * changes[is_paused]
    return result


def all_stalls(camera, buffer):
    return [stalls(camera, scene, card, buffer) for scene in camera.scenes for card in camera.cards]


def count(camera, pairs):
    return max(
        frames for frames in range(camera.burst + 1)
        if all(1 - sum(pair[:frames]) >= camera.confidence for pair in pairs)
    )


def check_chance(text, chance, rounding):
    if "%" not in text or chance in (0, 1):
        assert text in (str(chance), f"{chance * 100}%"), (text, chance)
    elif chance * 10**6 < 1:
        assert text == "<0.0001%", (text, chance)
    elif chance * 10**6 > 999_999:
        assert text == ">99.9999%", (text, chance)
    else:
        assert Fraction(text[:-1]) * 10**4 == rounding(chance * 10**6), (text, chance)


def check_table(table, pair):
    *rows, finished = [line.split() for line in table.splitlines()[2:]]
    done = 0
    for frames, stall, lasting, *_ in rows:
        first, last = int(frames.split("-")[0]), int(frames.split("-")[-1])
        assert first == done + 1
        check_chance(stall, sum(pair[done:last]), math.ceil)
        check_chance(lasting, 1 - sum(pair[:last]), math.floor)
        done = last
    assert done == len(pair) or sum(pair[:done]) == 1
    check_chance(finished[1], 1 - sum(pair), math.floor)


def check(camera, options):
    command = [os.environ["PROGRAM"], *options, "-"]
    report = subprocess.check_output(command, input=describe(camera), text=True)
    _, *tables, summary, answers = report.split("\n\n")
    pairs = all_stalls(camera, camera.buffer)
    names = [(f"s{s}", f"c{c}") for s in range(len(camera.scenes)) for c in range(len(camera.cards))]
    rows = [line.split() for line in summary.splitlines()[1:]]
    assert len(tables) == len(rows) == len(pairs)
    for (scene, card), pair, table, row in zip(names, pairs, tables, rows):
        assert table.startswith(f"Scene {scene}, card {card}\n")
        check_table(table, pair)
        assert row[:3] == [scene, card, str(count(camera, [pair]))]
        check_chance(row[3], 1 - sum(pair[:camera.target]), math.floor)

    advertised, memory = [line.split(": ")[1].split() for line in answers.splitlines()]
    assert int(advertised[0]) == count(camera, pairs)
    extra = 0 if memory == ["none"] else Fraction(memory[0])
    assert extra % camera.step == 0
    assert count(camera, all_stalls(camera, camera.buffer + extra)) >= camera.target
    if extra > 0:
        assert Fraction(memory[-2]) == camera.buffer + extra
        assert count(camera, all_stalls(camera, camera.buffer + extra - camera.step)) < camera.target


for seed in range(200):
    camera = random_camera(random.Random(seed))
    try:
        check(camera, ["--exact"] if seed % 2 else [])
    except Exception:
        print(f"The report is wrong for this camera:\n{describe(camera)}")
        raise
