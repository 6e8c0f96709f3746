#!/usr/bin/env python3
"""Runs the built server at its largest sizes, and checks its counts against ASTM E1049.

The test runner sets PROGRAM and PORT.
"""
import collections
import itertools
import math
import random
import time

from harness import Client, Server

MAX_LINE = 1 << 20


def save_the_cubic_table(client):
    """Gives each range a row of its own, for cycles_by_range."""
    client.ask("TABLE cubic " + " ".join(f"{size}:{size ** 3}" for size in range(1, 4_097)))


def cycles_by_range(client, start, end):
    lines = client.ask(f"COUNT {start} {end} cubic 100")
    bins = [dict(word.split("=") for word in line.split()[1:]) for line in lines if line.startswith("bin ")]
    return {int(row["range"]): float(row["cycles"]) for row in bins}


def astm_cycles_by_range(record):
    """Counts each run of readings in one pass. None is a gap."""
    counts = collections.Counter()
    for is_gap, run in itertools.groupby(record, lambda value: value is None):
        if is_gap:
            continue
        values = [value for value, _ in itertools.groupby(run)]
        turns = [b for a, b, c in zip(values, values[1:], values[2:]) if (b > a) == (b > c)]
        points = []
        for point in values[:1] + turns + values[1:][-1:]:
            points.append(point)
            while len(points) >= 3 and abs(points[-1] - points[-2]) >= abs(points[-2] - points[-3]):
                if len(points) == 3:
                    counts[abs(points[1] - points[0])] += 0.5
                    del points[0]
                else:
                    counts[abs(points[-2] - points[-3])] += 1
                    del points[-3:-1]
        for a, b in zip(points, points[1:]):
            counts[abs(b - a)] += 0.5
    return counts


def publish_a_long_record(client):
    """Returns the raw readings and the corrected ones."""
    rng, size = random.Random(1), 2_000_000
    corrected = [round(300 * math.sin(tick / 400) ** 9 + rng.gauss(0, 6)) for tick in range(size)]
    raw = [value + (2 * 900 * tick + size - 1) // (2 * (size - 1)) for tick, value in enumerate(corrected)]
    spikes = rng.sample(range(size // 2), 9_999)
    for tick in spikes:
        raw[tick] += 2_000
        corrected[tick] = None

    client.load("deck", raw)
    client.ask("OPEN deck")
    client.ask(f"DRIFT 0 {size} 0 900")
    for tick in spikes:
        client.ask(f"MASK {tick} {tick + 1}")
    client.ask("MASK 0 1", expected="ERR quota")
    client.ask("COMMIT spikes and drift")
    return raw, corrected


def wait_for_summaries(client):
    deadline = time.time() + 60
    while any("refreshing" in line for line in client.ask("CHANNELS")):
        assert time.time() < deadline, "the summaries weren't refreshed"
        time.sleep(0.1)


def check_a_long_record(client, raw, corrected):
    client.ask("OPEN deck")
    expected = astm_cycles_by_range(corrected[77:1_999_000])
    assert cycles_by_range(client, 77, 1_999_000) == expected

    wait_for_summaries(client)
    assert cycles_by_range(client, 77, 1_999_000) == expected
    assert len(client.ask("READ 0 100000")) == 100_001

    client.ask("OPEN deck 0")
    assert cycles_by_range(client, 0, len(raw)) == astm_cycles_by_range(raw)


def check_a_despike_over_the_future(client):
    """Publishes the widest despike, and then loads a spiky record under it in no order."""
    rng, size, reach = random.Random(2), 300_000, 50
    raw = [round(300 * math.sin(tick / 400) ** 9 + rng.gauss(0, 6)) for tick in range(size)]
    for tick in [*rng.sample(range(size), 3_000), *range(8_191, size, 8_192)]:
        raw[tick] += 1_500

    corrected = raw[:]
    for tick in range(reach, size - reach):
        median = sorted(raw[tick - reach:tick + reach + 1])[reach]
        if abs(raw[tick] - median) > 100:
            corrected[tick] = median
    repairs = [f"repair tick={tick} raw={a} corrected={b}\n" for tick, (a, b) in enumerate(zip(raw, corrected)) if a != b]

    client.load("noisy", raw[:10_000])
    client.ask("OPEN noisy")
    client.ask(f"DESPIKE 0 {10**18} 100 {reach}")
    client.ask("COMMIT")
    wait_for_summaries(client)
    starts = list(range(0, size, 4_096))
    rng.shuffle(starts)
    for start in starts:
        client.ask(f"LOAD noisy {start} " + " ".join(map(str, raw[start:start + 4_096])))

    assert cycles_by_range(client, 0, 10**18) == astm_cycles_by_range(corrected)
    *listed, last = client.ask(f"REPAIRS 0 {10**18}")
    assert listed == repairs[:1_000] and last.endswith(f" repaired={len(repairs)}\n")
    values = [int(line.split("corrected=")[1]) for line in client.ask("READ 8000 108000")[:-1]]
    assert values == corrected[8_000:108_000]


def check_a_day_with_dropouts(client):
    """Loads a day at 50 Hz, with 1 sample in 500 missing and two long outages."""
    rng, size = random.Random(3), 24 * 3_600 * 50
    day = [None if rng.random() < 1 / 500 else rng.getrandbits(9) for _ in range(size)]
    day[10_000:90_000] = [None] * 80_000
    day[150_000:350_000] = [None] * 200_000

    client.load("patchy", day)
    client.ask("OPEN patchy")
    assert cycles_by_range(client, 0, size) == astm_cycles_by_range(day)
    totals = client.ask(f"COUNT 0 {size} cubic")[-1]
    runs = sum(not is_gap for is_gap, _ in itertools.groupby(day, lambda raw: raw is None))
    assert f" readings={size - day.count(None)} masked=0 " in totals and totals.endswith(f" gaps={runs - 1}\n")
    assert client.ask("READ 0 100000")[:-1] == [
        f"reading tick={tick} raw={raw} corrected={raw}\n" for tick, raw in enumerate(day[:100_000]) if raw is not None
    ]


def check_the_longest_lines(client):
    longest = "LOAD longest 0" + " 0 9" * ((MAX_LINE - 14) // 4) + " 0"
    assert len(longest) == MAX_LINE
    client.ask(longest, expected="OK added=524281")

    outage = "LOAD outage 0 100" + " NAN" * ((MAX_LINE - 20) // 4) + " 90"
    assert len(outage) == MAX_LINE
    assert client.ask(outage) == ["OK added=2\n"]
    assert any("name=outage from=0 to=262141 readings=2 " in line for line in client.ask("CHANNELS"))


def check_too_many_unmatched_points(client):
    """Each swing is larger than the last, so none is ever matched. The draft has to outlive that."""
    client.load("growing", [tick if tick % 2 else -tick for tick in range(1_100_000)])
    client.ask("OPEN growing")
    client.ask("MASK 0 1")
    assert sum(cycles_by_range(client, 0, 999_999).values()) == 999_997 / 2
    client.ask("COUNT 0 1100000 cubic", expected="ERR unmatched")
    assert len(client.ask("DRAFT")) == 2

    # That limit is on counts alone. With a reach of 1, nearly every reading here is a spike.
    client.ask(f"DESPIKE 0 {10**18} 1 1")
    assert client.ask(f"REPAIRS 0 {10**18}")[-1].endswith(" repaired=1099997\n")
    client.ask("DISCARD")


def fill_with_masks(client, channel, spacing, width):
    """Publishes as many masks as a channel can have, in ten of the largest drafts."""
    masks = [f"MASK {tick} {tick + width}" for tick in range(0, 100_000 * spacing, spacing)]
    for first in range(0, len(masks), 10_000):
        client.with_draft(channel, *masks[first:first + 10_000]).ask("COMMIT")


def check_that_no_mask_fits(client):
    client.ask("MASK 1 2")
    client.ask("COMMIT", expected="ERR quota")
    client.ask("DISCARD")


def check_a_count_under_the_most_masks(client):
    client.load("masked", [0, 9] * 262_140 + [0])
    fill_with_masks(client, "masked", spacing=2, width=1)
    assert cycles_by_range(client, 0, 10**18) == {9: (524_281 - 199_999 - 1) / 2}
    assert len(client.ask("HISTORY")) == 100_011
    check_that_no_mask_fits(client)


def retract_in_a_full_channel(client):
    client.ask("TABLE steel 5:1 100:1000")
    client.ask("LOAD full 0 0 900 0")
    fill_with_masks(client, "full", spacing=10, width=3)
    client.ask("RETRACT 1")
    assert client.ask("COMMIT") == ["OK channel=full revision=11 draft=0\n"]
    check_the_full_channel(client)


def check_the_full_channel(client):
    client.ask("OPEN full")
    assert client.ask("HISTORY")[-2] == "correction number=100001 kind=retract target=1\n"
    assert client.ask("COUNT 0 3 steel 0")[-1].endswith(" readings=3 masked=0 repaired=0 cycles=1 damage=1000 gaps=0\n")
    check_that_no_mask_fits(client)


with Server() as server:
    save_the_cubic_table(Client())
    retract_in_a_full_channel(Client())
    raw, corrected = publish_a_long_record(Client())
    server.crash_and_restart()

    client = Client()
    check_a_long_record(client, raw, corrected)
    check_a_despike_over_the_future(client)
    check_a_day_with_dropouts(client)
    check_the_longest_lines(client)
    check_too_many_unmatched_points(client)
    check_a_count_under_the_most_masks(client)
    check_the_full_channel(client)
    server.stop_cleanly(seconds=10)
