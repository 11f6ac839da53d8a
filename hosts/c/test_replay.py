"""Runs the C caller, which test/hosts.sh has built, on whole logs."""
import csv
import math
import pathlib
import subprocess
import unittest

import sample_drive

REPLAY = "dist/replay_checked"


def run(lines, *arguments):
    log = "".join(line + "\n" for line in lines)
    return subprocess.run([REPLAY, *arguments], input=log, capture_output=True, text=True)


def rows_of(result):
    return list(csv.DictReader(result.stdout.splitlines()))


def one_plume():
    return [f"methane {second * 1000} {2500 if second == 20 else 2000}" for second in range(30)]


def street(leaks, no_fix=()):
    """Five minutes at 11.12 m/s. `leaks` gives the pipeline gas that's added in each second."""
    for second in range(300):
        ms, excess = second * 1000, leaks.get(second, 0)
        yield f"methane {ms} {2000 + excess}"
        yield f"ethane {ms} {2 + excess * 3 / 100}"
        yield f"no_fix {ms}" if second in no_fix else f"fix {ms} {42 + second / 10_000} -71"


SITES_HEADER = ("latitude,longitude,peak_ms,peak_excess_ppb,plume_peaks_ms,"
                "passes,size_ppb_m,source,possible_step")


class Replay(unittest.TestCase):
    def test_a_plume_is_printed_at_its_inlet_time(self):
        result = run(one_plume(), "4000")
        self.assertEqual((result.returncode, result.stderr), (0, ""))
        self.assertEqual(result.stdout.splitlines()[1:], [
            "16000,16000,16000,unknown,unknown,2000,500,500,unknown,background,unknown,unsure"])

    def test_a_plume_is_placed_between_its_fixes(self):
        for between, expected in [([], ("51.000100", "-0.000300")),
                                  (["no_fix 17000"], ("unknown", "unknown"))]:
            log = ["fix 15000 51 0", *between, "fix 19000 51.0004 -0.0012", *one_plume()]
            [plume] = rows_of(run(log, "4000"))
            self.assertEqual((plume["latitude"], plume["longitude"]), expected)

    def test_ethane_has_its_own_delay(self):
        ethane = [f"ethane {second * 1000} {17 if second == 23 else 2}" for second in range(30)]
        [plume] = rows_of(run(ethane + one_plume(), "4000", "7000"))
        self.assertEqual(plume["ethane_percent"], "3.00")

    def test_calibration_gas_is_not_reported(self):
        result = run([*one_plume(), "begin_calibration 19000", "end_calibration 21000"], "0")
        self.assertEqual((result.returncode, result.stderr, rows_of(result)), (0, "", []))

    def test_a_late_calibration_is_pointed_out(self):
        result = run([*one_plume(), "begin_calibration 18000"], "0")
        self.assertEqual((result.returncode, result.stderr, rows_of(result)),
                         (1, "line 31: this is late, so check the plumes above\n", []))

    def test_bad_lines_are_named_and_skipped(self):
        bad = {
            "methane 500 nan": "the concentration is impossible",
            "fix 500 91 0": "the position is impossible",
            "end_calibration 500": "no calibration is going on",
            "methane -1 2000": "the time is out of range",
            "methane 99999999999999999999 2000": "can't read this line",
            "methane 500": "can't read this line",
            "methane 500 2000 1 2 3": "can't read this line",
            "radon 500 1": "can't read this line",
        }
        result = run([*bad, "", *one_plume(), "methane 0 2000"], "4000")
        expected = [f"line {number}: {problem}" for number, problem in enumerate(bad.values(), 1)]
        expected.append(f"line {len(bad) + 32}: the time is out of order")
        self.assertEqual((result.returncode, result.stderr.splitlines()), (1, expected))
        self.assertEqual(len(rows_of(result)), 1)

    def test_a_reading_with_a_zero_byte_is_not_cut_short(self):
        result = run(["methane 0 20\0\0", *one_plume()[1:]], "4000")
        self.assertEqual((result.returncode, result.stderr), (1, "line 1: can't read this line\n"))
        self.assertEqual([plume["background_ppb"] for plume in rows_of(result)], ["2000"])

    def test_a_zero_byte_anywhere_in_any_line_is_pointed_out(self):
        good = ["methane 10 2000", "ethane 10 2.5", "fix 10 51.5 0.5", "no_fix 20",
                "begin_calibration 10", "end_calibration 20"]
        damaged = [line[:at] + "\0" + line[at + 1:] for line in good for at in range(len(line) + 1)]
        expected = [f"line {at + 1}: can't read this line" for at in range(len(damaged))]
        self.assertEqual(run(damaged, "0").stderr.splitlines(), expected)

    def test_a_bad_delay_is_refused(self):
        for arguments in [[], ["soon"], ["-1"], ["86400001"], ["0", "-1"], ["0", "0", "0"],
                          ["--sites"], ["--site", "0"]]:
            result = run([], *arguments)
            self.assertEqual((result.returncode, result.stdout), (2, ""))

    def test_sites_are_printed_in_place_of_plumes(self):
        leaks = {48: 300, 50: 400, 110: 500, 140: 700} | dict.fromkeys(range(200, 300), 300)
        for arguments in [["--sites", "0"], ["0", "--sites"], ["0", "0", "--sites"]]:
            result = run(street(leaks, no_fix=range(100, 150)), *arguments)
            self.assertEqual((result.returncode, result.stderr), (0, ""))
            self.assertEqual(result.stdout.splitlines(), [
                SITES_HEADER,
                "unknown,unknown,140000,700,110000 140000,1,unknown,pipeline,no",
                "42.004914,-71.000000,50000,400,48000 50000,1,7784,pipeline,no",
                "42.020000,-71.000000,200000,300,200000,1,200151,pipeline,yes",
            ])

    def test_an_empty_log_has_no_sites(self):
        result = run([], "--sites", "0")
        self.assertEqual((result.returncode, result.stdout), (0, SITES_HEADER + "\n"))

    def test_the_sites_allow_for_a_late_calibration_and_include_the_last_plume(self):
        log = [*street({50: 500, 137: 900, 150: 700, 298: 400}),
               "begin_calibration 140000", "end_calibration 160000"]
        result = run(log, "--sites", "0")
        self.assertEqual((result.returncode, result.stderr),
                         (1, "line 901: this is late, so it may make sites unsure\n"))
        self.assertEqual([(site["peak_ms"], site["source"]) for site in rows_of(result)],
                         [("50000", "pipeline"), ("298000", "pipeline"), ("137000", "unsure")])

    def test_the_examples_in_the_readme_run_as_shown(self):
        readme = pathlib.Path("README.md").read_text()
        for flags in [[], ["--sites"]]:
            result = run(sample_drive.log(1), *flags, "4000", "6000")
            self.assertEqual((result.returncode, result.stderr), (0, ""))
            self.assertIn(f"```\n{result.stdout}```\n", readme)

    def test_a_twelve_hour_drive_finds_each_source_and_nothing_else(self):
        laps = 72
        log = list(sample_drive.log(laps, has_zero_gas=True))
        result = run(log, "4000", "6000")
        zero_gas = [f"line {number}: the concentration is impossible"
                    for number, line in enumerate(log, 1)
                    if line.startswith("methane") and line.endswith(" 0.5")]
        self.assertEqual((result.returncode, result.stderr.splitlines()), (1, zero_gas))

        plumes = rows_of(result)
        passes = [(lap * sample_drive.LAP_SECONDS + source.second, source)
                  for lap in range(laps) for source in sample_drive.SOURCES]
        self.assertEqual(len(plumes), len(passes))

        for plume, (second, source) in zip(plumes, passes):
            area = source.peak_ppb * 1.5 * math.sqrt(2 * math.pi)
            if sample_drive.TUNNEL[0] <= source.second < sample_drive.TUNNEL[1]:
                self.assertEqual((plume["latitude"], plume["size_ppb_m"]), ("unknown", "unknown"))
            else:
                meters_off = (float(plume["latitude"]) - sample_drive.latitude(second)) * 111_000
                self.assertLess(abs(meters_off), 4)
                self.assertAlmostEqual(float(plume["size_ppb_m"]) / (area * 10), 1, delta=0.08)

            self.assertAlmostEqual(float(plume["peak_excess_ppb"]) / source.peak_ppb, 1, delta=0.05)
            self.assertAlmostEqual(float(plume["area_ppb_s"]) / area, 1, delta=0.08)
            self.assertAlmostEqual(float(plume["ethane_percent"]) / 100, source.ethane_ratio,
                                   delta=0.003)
            self.assertEqual(plume["source"], "pipeline" if source.ethane_ratio else "sewer")
