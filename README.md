# plumes
This library finds gas leaks in the readings of a survey van. The van draws air through a long hose
to its analyzers, so they see gas some seconds after the van has passed it. The crew's C program
pushes the library separate streams of methane, ethane and position readings, and gets back
*plumes*, which are brief rises of the methane above its drifting background. Each has a size, the
place where its air entered the hose, and an ethane ratio, which helps tell pipeline gas from sewer
gas. The library also groups the plumes into a list of *sites* to visit, most urgent first.

This page shows how to run it, says what's proved and what's only tested, and then explains how it
works. [LIMITS.md](LIMITS.md) says when a leak can be missed, invented or called a sewer, and how
often. Read it before you rely on a survey.

## Try it
hosts/c/replay.c is a small caller, which replays a drive's log. These commands build it and give
it a made-up ten-minute drive, whose methane takes 4 s to reach its analyzer and whose ethane takes
6 s:

    stet release --lib c plumes.stet -o dist/c
    cc -O2 -Idist/c hosts/c/replay.c dist/c/libplumes.a -pthread -lm -o dist/replay
    python3 hosts/c/sample_drive.py | dist/replay 4000 6000

```
start_ms,peak_ms,end_ms,latitude,longitude,background_ppb,peak_excess_ppb,area_ppb_s,ethane_percent,ending,size_ppb_m,source
85500,89900,94900,42.008091,-71.100000,2123,1514,5730,2.96,background,57339,pipeline
195700,200000,204200,42.018000,-71.100000,2163,811,3087,2.93,valley,30896,pipeline
204300,208000,212200,42.018720,-71.100000,2163,619,2331,-0.01,background,23327,sewer
295100,300000,305100,unknown,unknown,2194,4002,15111,4.97,background,unknown,pipeline
```
Each line is a plume. The second and third overlap, and the third is sewer gas, which has next to no
ethane. Pipeline gas usually has a few percent. The last was in a tunnel, so its place is unknown.
The drive also has a calibration, which gave no report.

With `--sites`, replay prints the final list of sites instead:

    python3 hosts/c/sample_drive.py | dist/replay --sites 4000 6000

```
latitude,longitude,peak_ms,peak_excess_ppb,plume_peaks_ms,passes,size_ppb_m,source,possible_step
unknown,unknown,300000,4002,300000,1,unknown,pipeline,no
42.008091,-71.100000,89900,1514,89900,1,57339,pipeline,no
42.018000,-71.100000,200000,811,200000,1,30896,pipeline,no
42.018720,-71.100000,208000,619,208000,1,23327,sewer,no
```
`plume_peaks_ms` has the `peak_ms` of each of the site's plumes, with spaces between them.

The top of replay.c describes a log's lines. If one is bad or is refused, replay names it on
standard error, carries on, and exits with 1.

## Words used here
The numbers on this page are the typical settings, and all can be changed.
- The *background* is the methane in clean air. It's never taken to be over the *ambient limit* of
  5,000 ppb.
- A *rise* is air that has reached the *threshold*, which is 100 ppb above the background.
- The background may *drift* slowly, or *step* to a new level and stay there.
- A *gap* is over 5 s with no reading. A *dropout* is a short run of readings that are falsely low.
- A plume is *handed out* when `next_plume` returns it to your program.
- In a *calibration*, the crew feeds the analyzers a known gas: *zero gas*, which has no methane, or
  *span gas*, which has plenty. Readings are ignored during it, and through the *flush* after it,
  which lasts for the hose's delay and 30 s more. Gas that's still fading then is a *wash-out*.
- *Late word* is a call of `begin_calibration` that comes after the library has used some of that
  calibration's readings, as when the crew enters it afterward.
- A site has plumes that are within its *radius* of 30 m. Its *middle* is their mean place, weighted
  by their heights.

## Call it from C
dist/c/plumes.h describes every call, setting and field. Build this as replay.c is built above:
```c
#include <stdio.h>
#include "plumes.h"

static void check(plumes_NothingOrRefusal pushed) {
  if (pushed.kind == plumes_NothingOrRefusal_failed) fprintf(stderr, "refused: %d\n", pushed.failed);
}

static void report(plumes_Survey *survey) {
  for (plumes_PlumeOrNone next; (next = plumes_Survey_next_plume(survey)).is_some;) {
    plumes_LocationOrNone at = next.value.location;
    printf("%.0f ppb at ", next.value.peak_excess_ppb);
    if (at.is_some) printf("%.4f, %.4f\n", at.value.latitude, at.value.longitude);
    else puts("an unknown location");
  }
}

int main(void) {
  plumes_Settings settings = plumes_Settings_typical(4000);  // The hose's delay, in ms.
  plumes_SurveyOrBadSetting made = plumes_Survey_new(&settings);
  if (made.kind == plumes_SurveyOrBadSetting_failed) return 1;
  plumes_Survey *survey = &made.ok;

  for (int second = 0; second < 60; second++) {
    check(plumes_Survey_push_methane(survey, second * 1000, second == 34 ? 2900 : 2000));
    check(plumes_Survey_push_ethane(survey, second * 1000, second == 34 ? 29 : 2));
    check(plumes_Survey_push_fix(survey, second * 1000, 42 + second * 0.0001, -71.1));
    report(survey);  // 900 ppb at 42.0030, -71.1000
  }

  plumes_Survey_finish(survey);
  report(survey);

  plumes_SiteList sites = plumes_Survey_sites(survey);
  for (size_t i = 0; i < sites.size; i++) printf("visit %.0f ppb\n", sites.data[i].peak_excess_ppb);
  plumes_drop_SiteList(&sites);
  plumes_drop_Survey(survey);
}
```
- Stamp all streams in milliseconds on one clock, and push each in order. Concentrations are in ppb.
- A time that's over a day after the latest one accepted, of any kind, is refused. So a longer stop
  needs a new survey. The very first time can't be checked, and if it's wild, start a new survey
  too. A time that's wrong by less is accepted, and its stream is then refused until it catches up.
- Call `begin_calibration` and `end_calibration` when the gas is turned on and off, and
  `push_no_fix` when the receiver has lost its fix.
- Methane under `ambient_floor_ppb` (1,500) is refused, so that a deep dropout isn't taken for air.
  A calibration's zero gas is refused too, harmlessly, so just carry on. A plume from just before
  it is reported once the methane is back.
- Ethane, positions and calibration marks may arrive up to `max_lag_ms` (5 s) behind the methane. So
  a plume is reported about 10 s after the analyzer has seen its end. One from just after a
  calibration's flush or wash-out can take 15 s more.
- Ask for `sites` whenever you like. It covers the plumes that `next_plume` has handed out so far.
- Set `threshold_ppb` to at least fifteen times the analyzer's noise, and at least what the
  background can drift in 50 s, or leaks are lost. [LIMITS.md](LIMITS.md#choosing-the-threshold)
  explains.
- A survey has no lock. If your instruments have their own threads, put a mutex around its calls.

## What's proved, and what's tested
Stet's compiler proves the following, for any readings, settings and order of calls:
- **Good input is taken and kept.** Until `finish`, a reading or a calibration mark is accepted if
  it's in range, in order, and at most a day after the latest accepted time. It's added just as it
  was given, with methane rounded to 0.001 ppb. Any other is refused, and a refused call changes
  nothing. The typical settings are accepted, for any delay up to a day.
- **No reading belongs to two plumes:** each reported plume begins after the one before it has
  ended.
- **The background is never above the ambient limit,** and nor is any plume's `background_ppb`.
- **A plume never raises the background.** The background is always the value of a reading that's
  outside every plume, or the ambient limit if that's lower. A plume is measured from the background
  as it was when its rise reached the threshold, or from the ambient limit if there was none yet.
  This covers only the plumes that were found. Gas that was missed, or that's left when a plume
  ends, does become background.
- **A plume is placed where the van was when the air entered the hose.** Its `peak_ms` is the time
  of its highest reading, less the hose's delay. Its location is interpolated between the fixes on
  each side of that time. It's unknown if either is missing or a `push_no_fix`, or they're over
  `max_gap_ms` apart. A position that comes later than `max_lag_ms` can leave locations unknown, but
  can't move one. The latitude is between those of the two fixes. The rest of the interpolation,
  including the longitude, is only tested.
- **A plume is reported with or without a fix.** Methane never waits for another stream beyond a
  fixed time. A rise that reaches the threshold is handed out as a plume, at the latest after
  `finish`, unless it's taken for drift or for calibration gas. Which rises are taken for drift, and
  how soon a plume ends, are only tested.
- **No plume is handed out that overlaps a known calibration or its flush.** Each plume is checked
  for that as it's handed out, so one that came before late word of a calibration may be its gas.
  `begin_calibration` says `late` if methane or ethane from that time on has already been used, and
  `in_time` whenever the word keeps to `max_lag_ms`.
- **A plume is handed out with no ratio, and as `unsure`, if the reading that gave its methane
  background is from a known calibration or its flush.** The same for its ethane background is only
  tested.
- **Every plume that was handed out is in exactly one site,** unless it's taken for calibration gas
  when the list is asked for. Then it's in none. The sites have no other plumes. Each is listed as
  it was handed out, except that late word of a calibration can take its ratio and make it `unsure`.
- **Every located plume is within the radius of its site's place, and no two sites are within the
  radius of each other.** Each middle is checked for that on every call, and isn't used if it fails.
  Located and unlocated plumes never share a site. That distances are measured correctly is only
  tested.
- **A site with one plume is exactly where that plume is.** That a site with more is at their middle
  is only tested.
- **A site with a pipeline plume is listed as pipeline.** A plume that late word has made `unsure`
  no longer counts. Which plumes are pipeline is only tested.
- **Asking for the list changes nothing,** since `sites` can only read the survey.
- **No call panics,** which `stet release` proves. Running out of memory still aborts.

*Taken for calibration gas* means two things in those rules. One is overlapping a known calibration
or its flush, which is proved. The other is looking like gas that's still washing out after the
flush, which is only tested. So it isn't proved that a real leak after a calibration is reported,
or that leftover gas gives no report.

The proofs are about the Stet source, and rely on Stet's standard library and compiler.

plumes.h lists some claims that begin with `every method` under "not proved". They say what each
call leaves unchanged. The header puts every claim of that form there, but these are proved for each
call that they cover, as `stet prove plumes.stet --list-claims -v` shows.

The following are only tested:
- Where plumes begin, end and are split, which rises are drift or steps, and that the background is
  the median of the latest clean air. These are compared with a slow model.
- That a leak on a moving background gets its own report, within the limits in LIMITS.md. This is
  tried on generated drives whose leaks are known. The 60 s and 150 s limits are tried for steps
  from 1 to 800 ppb, and tails that fall by 1 to 10 ppb a second are tried on level air. Thresholds
  from 30 to 150 are tried on steady drifts, with evenly spread noise. The rates in LIMITS.md were
  measured by hand.
- That a step levels off despite gaps and dropouts, and gusty or rich gas doesn't, on generated
  drives.
- That air of 5,100 ppb or more is never dismissed as drift. It's proved to be part of a rise,
  unless a calibration drops it.
- That losing the receiver changes nothing but the locations and sizes, that the value of an
  accepted calibration reading changes no report, that the interleaving of the streams doesn't
  matter, that a location is where a steadily moving van really was, and that a size takes each
  reading at its own speed. These are tried on generated drives.
- That a ratio is unknown, or within half of the truth, whichever ethane readings are missing, also
  on generated drives. They have sharp peaks on broad bases, and small plumes beside large ones.
- That late word of a calibration keeps its gas out of the ratios that are handed out afterward.
  This is tried for plumes from just before it, and on generated drives for those after its flush.
- That the ethane's background is a median, that its noise cancels, that uneven readings don't
  change a ratio, and that a ratio's limits are exact, on generated readings.
- That a refused reading changes no report, on generated drives.
- That zero gas which is washing out gives no report once its calibration is known, within the
  limits in LIMITS.md, on generated drives.
- Which of the sites in reach a plume joins, a site's place, peak, passes and size, the source of a
  site with no pipeline plume, which are possible steps, and the order of the list. These are
  compared with a slow model, which groups and orders the sites without their middles. That also
  tests that a middle changes nothing but a site's place.
- The middle across the date line, at the poles and near the earth's center, by examples.
- Peaks, areas, exact ethane ratios, a plume's source, the ethane's delay and which settings are
  refused, by examples.
- That 20,000 plumes are listed in under a second, in seven layouts. Memory was measured by hand.
- The C caller, on a twelve-hour made-up drive. Nothing has been tried on a real van's data.

## How it works
Each reading goes through these steps.
1. **Align.** Each methane reading is moved back by the hose's delay. Ethane and position are
   interpolated to that time, but never across a gap of over 5 s.
2. **Background.** It's the median of the last 30 s of clean air, or the ambient limit of 5,000 ppb
   if that's lower, and is frozen during a rise. Readings wait 10 s before they count as clean, in
   case they're the lead of a plume. Air that stays over 20 ppb below the background for more than
   10 s replaces it at once.
3. **Detect.** A plume has to reach 100 ppb above the background. It extends each way to where it's
   within 20 ppb of it, for at most 10 s below the threshold.
4. **Split.** Two peaks are two plumes if the valley between them is at most half of the lower one.
5. **Catch up.** A *lull* is 10 s in which a rise varies by at most 50 ppb. If the air was already
   raised before the rise, and a lull after the peak is higher again by no more than 3 ppb a second,
   the background has climbed. The plume ends there, and the lull becomes the background. A rise
   that only crept over the threshold at that rate, and goes straight into a lull, isn't reported.
6. **Level off.** A rise that has had 60 s of steady air or of lulls since it reached the threshold
   is a step. It's reported once, as `leveled_off`, and becomes the background. Leaks may break the
   lulls for up to 20 s at a time. A step that sinks back to just under the threshold ends sooner,
   and also becomes the background. A tail doesn't, if it has fallen from the threshold by over 3
   ppb a second and is still falling.
7. **Measure.** The location is the peak's. The ethane ratio is the ratio of the two excess areas.
   It leaves out air between ethane readings that are further apart than the plume is wide (its area
   over its peak), and is unknown if that leaves under half of the area. It's also unknown if the
   methane's own area could be out by half, had it only been read when the ethane was. So for gas of
   one mix, a ratio is unknown or within half of the truth, whichever ethane readings are missing.
   That leaves out noise, and gas that the methane's readings don't show. The check is skipped if
   each methane reading has its own ethane reading. If those are read at different moments, a very
   sharp plume, or one beside a much larger one, can then be further out.

## How the sites are listed
- **Grouping.** Plumes are taken highest first. Each joins the site whose highest plume is nearest,
  if that's within 30 m, or else founds one. A site's plumes are one *pass* while each starts within
  30 s of the last one's end. Each pass of plumes with no location is a site of its own, whose place
  is unknown.
- **Place.** A site is at the *middle* of all its plumes: the point of the surface above their mean
  in space, with each weighted by its peak excess. A site with one plume is exactly where that is.
  But a site's place is always within 30 m of all its plumes, and over 30 m from every other site's.
  Where its middle wouldn't be, **it stays at its highest plume**. If two middles are too near each
  other, the site with the lower peak gives way first. A site also stays if a huge radius leaves the
  mean within a kilometer of the earth's center. Its peak is its highest plume's, wherever it is.
- **Size.** A plume's size is in ppb meters, and isn't a leak rate. It sums each reading's part of
  the area, times the van's speed as that air entered the hose. It's unknown if any of those speeds
  is. A site's is the sum over its largest pass, leaving out passes with an unknown size.
- **Source.** A plume's margin is 3 ppb of ethane over its peak excess. It's `pipeline` if its ratio
  less the margin is at least 1%, `sewer` if its ratio plus the margin is under 1%, and otherwise
  `unsure`. A site is `pipeline` if any of its plumes is, and otherwise goes by its highest.
- **Order.** Pipeline sites come first, then unsure, then sewer. Within each, *possible steps*,
  whose plumes all leveled off, come last. Then unknown sizes come first, and then larger ones. Ties
  go to the higher peak, and then the earlier.
- **Late calibrations.** A plume that overlaps one, or its flush, leaves the list. Late word also
  takes the ratio of every plume that had already been handed out, from about 5 s before the
  calibration on, and makes it `unsure`. So send the word promptly. A plume that's handed out after
  the word has no ratio, and is `unsure`, if its methane or ethane background came from the
  calibration or its flush. It's still reported, but **its peak and size may be wrong, and it may be
  only clean air.**

**A parked van** has a speed of 0, so the gas that it meets has a size of 0, however rich it is, and
a site that was only met while parked comes after the other leaks of its source. Look at its peak,
or drive past it. If the fixes wander, that counts as speed, and the size grows with the wait.
Passes go by time alone. Gusts that are over 30 s apart are separate passes though the van never
moved, and a van that turns and is back within 30 s makes one pass, whose size counts the leak
twice.
