"""Prints the log of a made-up drive, for replay.c. Its argument is the number of ten-minute laps.

The van heads north at about 10 m/s through a noisy, drifting background. Methane takes 4 seconds
to reach its analyzer, and ethane 6. Each lap has a calibration with span gas.
"""
import math
import random
import sys
from collections import namedtuple

LAP_SECONDS = 600
METHANE_DELAY, ETHANE_DELAY = 4, 6
TUNNEL = (280, 320)
CALIBRATION = (400, 460)
ZERO_GAS, SPAN_GAS = (0.5, 0), (10_000, 500)

# `second` is when in each lap the van passes it.
Source = namedtuple("Source", "second peak_ppb ethane_ratio")
SOURCES = [
    Source(90, 1500, 0.03),  # A pipeline leak.
    Source(200, 800, 0.03),  # Another, which overlaps the sewer after it.
    Source(208, 600, 0.0),
    Source(300, 4000, 0.05),  # A leak in the tunnel.
]


def latitude(second):
    return 42 + second * 0.00009


def air(second, has_zero_gas):
    """The methane and the ethane at the inlet."""
    in_lap = second % LAP_SECONDS
    if CALIBRATION[0] <= in_lap < CALIBRATION[1]:
        return ZERO_GAS if has_zero_gas and in_lap < sum(CALIBRATION) / 2 else SPAN_GAS

    methane, ethane = 2100 + 150 * math.sin(second / 400), 2
    for source in SOURCES:
        excess = source.peak_ppb * math.exp(-((in_lap - source.second) / 1.5) ** 2 / 2)
        methane += excess
        ethane += excess * source.ethane_ratio
    return methane, ethane


def log(laps, has_zero_gas=False):
    """With `has_zero_gas`, each calibration begins with that, and a survey refuses its methane."""
    noise = random.Random(1)
    for ms in range(0, laps * LAP_SECONDS * 1000, 100):
        second = ms / 1000
        in_lap = second % LAP_SECONDS
        if in_lap == CALIBRATION[0]:
            yield f"begin_calibration {ms}"
        if in_lap == CALIBRATION[1]:
            yield f"end_calibration {ms}"

        methane, _ = air(second - METHANE_DELAY, has_zero_gas)
        yield f"methane {ms} {methane * noise.uniform(0.997, 1.003):.1f}"
        if ms % 500 == 0:
            _, ethane = air(second - ETHANE_DELAY, has_zero_gas)
            yield f"ethane {ms} {ethane + noise.uniform(-0.5, 0.5):.2f}"
        if ms % 1000 == 0:
            is_lost = TUNNEL[0] <= in_lap < TUNNEL[1]
            yield f"no_fix {ms}" if is_lost else f"fix {ms} {latitude(second):.6f} -71.100000"


if __name__ == "__main__":
    for line in log(int(sys.argv[1]) if len(sys.argv) > 1 else 1):
        print(line)
