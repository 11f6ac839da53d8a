# plumes
A library for a leak survey van's C program. Push it separate streams of methane, ethane and
position readings, and it gives back plumes: brief rises above a drifting background, each with its
size, its ethane ratio, and the place where the air entered the hose. It also groups them into a
list of the sites to visit, most urgent first.

## Try it
hosts/c/replay.c is a small caller, which replays a drive's log. This builds it and gives it a
made-up ten-minute drive, whose methane takes 4 s to reach its analyzer and whose ethane takes 6 s:

    stet release --lib c plumes.stet -o dist/c
    cc -O2 -Idist/c hosts/c/replay.c dist/c/libplumes.a -pthread -lm -o dist/replay
    python3 hosts/c/sample_drive.py | dist/replay 4000 6000

```
start_ms,peak_ms,end_ms,latitude,longitude,background_ppb,peak_excess_ppb,area_ppb_s,ethane_percent,ending,size_ppb_m,source
85500,89900,94900,42.008091,-71.100000,2123,1514,5730,2.96,background,57339,pipeline
195700,200000,204200,42.018000,-71.100000,2163,811,3087,2.93,valley,30896,pipeline
204300,208000,212200,42.018720,-71.100000,2163,619,2331,-0.01,background,23327,sewer
295100,300000,305100,unknown,unknown,2194,4002,15111,4.97,background,unknown,pipeline
```
The second and third overlap, and the third is sewer gas, which has next to no ethane. Pipeline gas
usually has a few percent. The last was in a tunnel. The drive's calibration gave no report.

## The sites to visit
With `--sites`, replay prints the final list instead:

    python3 hosts/c/sample_drive.py | dist/replay --sites 4000 6000

```
latitude,longitude,peak_ms,peak_excess_ppb,plume_peaks_ms,passes,size_ppb_m,source,possible_step
unknown,unknown,300000,4002,300000,1,unknown,pipeline,no
42.008091,-71.100000,89900,1514,89900,1,57339,pipeline,no
42.018000,-71.100000,200000,811,200000,1,30896,pipeline,no
42.018720,-71.100000,208000,619,208000,1,23327,sewer,no
```
`plume_peaks_ms` has the `peak_ms` of each of the site's plumes, with spaces between them.
- **Grouping.** Plumes are taken highest first. Each joins the site whose highest plume is nearest,
  if that's within 30 m, or else founds one. A site's plumes are one *pass* while each starts within
  30 s of the last one's end. Each pass of plumes with no location is a site of its own, whose place
  is unknown.
- **Place.** A site is at the *middle* of all its plumes: the point of the surface above their mean
  in space, with each weighted by its peak excess. A site with one plume is exactly where that is.
  But a site's place is always within 30 m of all its plumes, and over 30 m from every other site's.
  Where its middle wouldn't be, **it stays at its highest plume**. If two middles are too near each
  other, the site with the lower peak gives way first. A site also stays if a huge radius leaves the
  mean within a kilometer of the earth's center. Its peak is its highest plume's, wherever it is.
- **Size.** A plume's is each reading's part of the area, times the van's speed as that air entered
  the hose. It's unknown if any of those speeds is. A site's is the sum over its largest pass,
  leaving out passes with an unknown size.
- **Source.** A plume's margin is 3 ppb of ethane over its peak excess. It's `pipeline` if its ratio
  less the margin is at least 1%, `sewer` if its ratio plus the margin is under 1%, and otherwise
  `unsure`. A site is `pipeline` if any of its plumes is, and otherwise goes by its highest.
- **Order.** Pipeline sites come first, then unsure, then sewer. Within each, *possible steps*,
  whose plumes all leveled off, come last. Then unknown sizes come first, and then larger ones. Ties
  go to the higher peak, and then the earlier.
- **Late calibrations.** A plume that overlaps one, or its flush, leaves the list. Any other that
  was in hand when the word came is `unsure` if the notice discards its ratio. That's every plume
  from about 5 s before the calibration on, so send the word promptly. One that's handed out after
  the word has no ratio, and is `unsure`, if its methane or ethane background came from the
  calibration or its flush. It's still reported, but **its peak and size may be wrong, and it may be
  only clean air.**

**A parked van** has a speed of 0, so the gas that it meets has a size of 0, however rich it is, and
a site that was only met while parked comes after the other leaks of its source. Look at its peak,
or drive past it. If the fixes wander, that counts as speed, and the size grows with the wait.
Passes go by time alone. Gusts that are over 30 s apart are separate passes though the van never
moved, and a van that turns and is back within 30 s makes one pass, whose size counts the leak
twice.

## Call it from C
dist/c/plumes.h describes every call, setting and field. Build this as replay.c is built above:
```c
#include <stdio.h>
#include "plumes.h"

static void check(plumes_NothingOrRefusal pushed) {
  if (pushed.kind == plumes_NothingOrRefusal_failed) fprintf(stderr, "refused: %d\n", pushed.failed);
}

static void report(plumes_Survey *survey) {
  for (plumes_PlumeOrNone next; (next = plumes_Survey_next_plume(survey)).is_some;) {
    plumes_LocationOrNone at = next.value.location;
    printf("%.0f ppb at ", next.value.peak_excess_ppb);
    if (at.is_some) printf("%.4f, %.4f\n", at.value.latitude, at.value.longitude);
    else puts("an unknown location");
  }
}

int main(void) {
  plumes_Settings settings = plumes_Settings_typical(4000);  // The hose's delay, in ms.
  plumes_SurveyOrBadSetting made = plumes_Survey_new(&settings);
  if (made.kind == plumes_SurveyOrBadSetting_failed) return 1;
  plumes_Survey *survey = &made.ok;

  for (int second = 0; second < 60; second++) {
    check(plumes_Survey_push_methane(survey, second * 1000, second == 34 ? 2900 : 2000));
    check(plumes_Survey_push_ethane(survey, second * 1000, second == 34 ? 29 : 2));
    check(plumes_Survey_push_fix(survey, second * 1000, 42 + second * 0.0001, -71.1));
    report(survey);  // 900 ppb at 42.0030, -71.1000
  }

  plumes_Survey_finish(survey);
  report(survey);

  plumes_SiteList sites = plumes_Survey_sites(survey);
  for (size_t i = 0; i < sites.size; i++) printf("visit %.0f ppb\n", sites.data[i].peak_excess_ppb);
  plumes_drop_SiteList(&sites);
  plumes_drop_Survey(survey);
}
```
- Stamp all streams in milliseconds on one clock, and push each in order. Concentrations are in ppb.
- A time that's over a day after the latest one accepted, of any kind, is refused. So a longer stop
  needs a new survey. The very first time can't be checked, and if it's wild, start a new survey
  too. A time that's wrong by less is accepted, and its stream is then refused until it catches up.
- Call `begin_calibration` and `end_calibration` when the gas is turned on and off, and
  `push_no_fix` when the receiver has lost its fix.
- Methane under `ambient_floor_ppb` (1,500) is refused, so that a deep dropout isn't taken for air.
  A calibration's zero gas is refused too, harmlessly, so just carry on. A plume from just before
  it is reported once the methane is back.
- Ethane, positions and calibration marks may arrive up to `max_lag_ms` (5 s) behind the methane. So
  a plume is reported about 10 s after the analyzer has seen its end. One from just after a
  calibration's flush or wash-out can take 15 s more.
- Ask for `sites` whenever you like. It covers the plumes that `next_plume` has handed out so far.
- A survey has no lock. If your instruments have their own threads, put a mutex around its calls.

## How it works
The numbers are the typical settings, and all can be changed, but see the advice on the threshold
below.
1. **Align.** Each methane reading is moved back by the hose's delay. Ethane and position are
   interpolated to that time, but never across a gap of over 5 s.
2. **Background.** It's the median of the last 30 s of clean air, or the ambient limit of 5,000 ppb
   if that's lower, and is frozen during a rise. Readings wait 10 s before they count as clean, in
   case they're the lead of a plume. Air that stays over 20 ppb below the background for more than
   10 s replaces it at once.
3. **Detect.** A plume has to reach 100 ppb above the background. It extends each way to where it's
   within 20 ppb of it, for at most 10 s below the threshold.
4. **Split.** Two peaks are two plumes if the valley between them is at most half of the lower one.
5. **Catch up.** A *lull* is 10 s in which a rise varies by at most 50 ppb. If the air was already
   raised before the rise, and a lull after the peak is higher again by no more than 3 ppb a second,
   the background has climbed. The plume ends there, and the lull becomes the background. A rise
   that only crept over the threshold at that rate, and goes straight into a lull, isn't reported.
6. **Level off.** A rise that has had 60 s of steady air or of lulls since it reached the threshold
   is a step. It's reported once, as `leveled_off`, and becomes the background. Leaks may break the
   lulls for up to 20 s at a time. A step that sinks back to just under the threshold ends sooner,
   and also becomes the background. A tail doesn't, if it has fallen from the threshold by over 3
   ppb a second and is still falling.
7. **Measure.** The location is the peak's. The ethane ratio is the ratio of the two excess areas.
   It leaves out air between ethane readings that are further apart than the plume is wide (its area
   over its peak), and is unknown if that leaves under half of the area. It's also unknown if the
   methane's own area could be out by half, had it only been read when the ethane was. So for gas of
   one mix, a ratio is unknown or within half of the truth, whichever ethane readings are missing.
   That leaves out noise, and gas that the methane's readings don't show. The check is skipped if
   each methane reading has its own ethane reading. If those are read at different moments, a very
   sharp plume, or one beside a much larger one, can then be further out.

A week of readings at 10 Hz replays in about 5 s. That takes under 2 MB, and about 200 bytes more
for each plume, since they're kept for the list. Listing 20,000 plumes takes about 0.05 s. Memory
also grows for as long as one plume lasts, and while no methane is accepted:

| At 10 Hz | 1 hour | 12 hours | A week |
|-|-|-|-|
| In one plume | 8 MB | 87 MB | 1,200 MB |
| With no methane | 5 MB | 26 MB | 393 MB |

## Choosing the threshold
Set `threshold_ppb` to **at least fifteen times the noise** (its standard deviation), and **at least
what the background can drift in 50 s**. The typical 100 suits 6 ppb of noise and 2 ppb a second.

That was checked for thresholds from 30 to 150, within the limits below. No leak was lost without
noise, or on level air. With both the most noise and the fastest drift that the advice allows, about
one leak in 20,000 was, or up to one in 1,000 at ten readings a second. A step can then outlast its
60 s too, which cost up to one drive in 45 the leak just after it. So allow some margin. A threshold
over 100 needs a higher leak: at 150, a falling drift can hide one of 200 ppb. At 30, it can rarely
make a small second report of a leak's tail.

**Outside the advice, leaks are lost.** A drift becomes one long false plume, usually a sewer, which
takes in the leaks on it. With a threshold of 30, a drift of 2 ppb a second is one plume for as long
as it lasts. With 100, 10 ppb of noise and ten readings a second, half of the leaks on it are lost.

## Limits on a moving background
A leak gets a report of its own if it's at least 200 ppb high and 100 over the threshold, lasts at
most 10 s, and has 20 s of clear air on each side, in ambient air whose noise and drift are within
that advice. These are the limits to that:
- **Drift** is followed up to 2 ppb a second, up or down. The background lags it, so a leak's peak can
  be off by up to 150 ppb, and on a climb its area reads high and its ethane ratio low. Where a climb
  is cut short just after a leak, by a fall, a dropout or the end of the readings, its crest can be
  reported as a plume of under 150 ppb. A faster climb can be taken for one broad plume, which takes
  in the leaks on it.
- **After a step up,** a leak can be merged with the step, or measured from the old background, if
  it begins within 60 s. That's 150 s if the step is *small*, which means under 200 ppb, or if other
  leaks keep interrupting. With one reading a second, 6 ppb of noise and the fastest drift, about
  one larger step in 3,500 takes over 60 s too, and rarely one of about 230 ppb on a falling drift
  is reported twice. The step's report has the place of the highest leak in it. Leaks that leave
  under 10 s of calm air between them count as gusty gas, and the step doesn't level off until they
  stop. A step under about 50 ppb is only learned from the clean air between leaks, so closely
  packed leaks can read that much high for longer.
- **A step that gaps or dropouts break** is reported in pieces, and only the last is `leveled_off`.
  One of 200 ppb or more levels off within 150 s, if they leave at most 10 s between good readings,
  with 30 s or more of steady air from one to the next. But a dip that stops within 20 ppb of the
  old background is clean air, and starts the count again. In air that's too rough for a lull, so
  does one that stays above the piece's background.
- **After a step down,** or leaving a plume that had leveled off, a leak that begins within 11 s can
  be missed, or measured from the old background.
- **After a slow tail,** a leak of under 200 ppb can be missed if the tail falls no faster than 3
  ppb a second, or about 4 with 6 ppb of noise. Such a tail is taken for a falling background.
- **A dropout** in clean air isn't followed by a plume if it lasts at most 5 s, or 10 s on level air.
  A longer one can be taken for a step down and a step up. So can one at the very first reading,
  at the start or after a calibration or a long gap, since that reading is taken for background.
  On a climb of over 1.5 ppb a second, even a short one soon after a leak can be followed by a false
  step of about 200 ppb. A dropout inside a plume or a step ends it, and the rest is another.
  Those are the limits for a dropout that stays at or above the floor. A deeper one is refused, and
  is a gap if it leaves over 5 s between readings.
- **Above the ambient limit,** air of 5,100 ppb or more is in a plume, however slowly it got there,
  unless it's ignored for a calibration. That plume may take in the leaks there. Air that hovers at
  5,100 ppb can give many reports.
- **A gap** in the methane ends a plume and keeps the background, so a climb across one is a step
  up. So is a climb during a long wait in gusty gas, counted from when the van leaves it.

Slow plumes can look like a moving background, if they overlap or stay over the threshold for more
than 50 s. One may then end early, and the next be measured from there. One that climbs no faster
than about 4 ppb a second may not be reported at all.

## Limits after a calibration
Readings are ignored for the hose's delay and a flush of 30 s, and then through any *wash-out*: the
climb of the methane as air replaces zero gas. That lasts until 10 s after the methane, under any
brief leak, last began to climb by over 3 ppb a second.
- **A wash-out gives no report** with normal noise of up to 6 ppb and one leak of up to 10 s, if the
  gas fades with a time constant of up to 30 s, or 25 s if word of the calibration is late. With no
  leak, that's 60 s. Of 100,000 such drives with a leak, one listed a false plume, of 112 ppb, and
  its word came during the climb. With 10 ppb of noise, up to about one in ten did. So did as many
  with slower gas, which a leak can lift over the floor long before the climb shows. A dropout, or a
  second leak within 20 s, can end a wash-out early too.
- **A leak in a wash-out is missed.** With a time constant of 20 s, that's for about 80 s after the
  gas is turned off. A plume of over 15 s can also be taken for a wash-out, and missed, if it begins
  within 10 s of the flush's end.
- **Gas that outlasts the flush** is otherwise taken for air. After a lean standard, the clean air
  is listed as a possible step. After span gas, a pipeline leak can be listed as a sewer.
- **Air above the ambient limit** that's met during a flush is ignored for as long as it lasts.
- **Late word** can cost a leak that the van is passing, though it's clear of the flush. Word of a
  calibration is refused once a later one is known, so its gas stays in the list.
- **A calibration hides every leak until `end_calibration` is called,** with no warning. If that's
  late, the leaks in between are lost, and if it never comes, so is the rest of the drive.

## Other limits
- **Pipeline gas can be listed as a sewer** if a step takes in the leak, if the leak is brief and
  the ethane analyzer responds more slowly than the methane's, or if ethane's "no reading" code is
  -100 or more, as -99 is. Don't push such a code.
- **A large leak can come after small ones** if a step takes it in, or if its size is unknown and a
  weaker pass of the same site has one.
- **Bad fixes ruin sizes.** One wild fix can put a small leak first. A fix that's pushed again with
  later times makes a size 0, or many times too large, so push each once.
- **With no receiver,** a whole street of leaks under 30 s apart is one site.
- **An analyzer that tops out** places a leak early, at the first of its highest readings.
- **Gas under the ambient limit** gives no report if the drive starts in it, or it builds up as
  slowly as a drift.
- **replay takes a last line that was cut short,** if what's left of it can be read.

## What's proved, and what's tested
Proved, for any readings, settings and order of calls:
- **Good input is taken and kept.** Until `finish`, a reading or a calibration mark is accepted if
  it's in range, in order, and at most a day after the latest accepted time. It's added just as it
  was given, with methane rounded to 0.001 ppb. Any other is refused, and a refused call changes
  nothing. The typical settings are accepted, for any delay up to a day.
- **No reading belongs to two plumes:** each reported plume begins after the one before it has
  ended.
- **The background is never above the ambient limit,** and nor is any plume's `background_ppb`.
- **A plume never raises the background.** The background is always the value of a reading that's
  outside every plume, or the ambient limit if that's lower. A plume is measured from the background
  as it was when its rise reached the threshold, or from the ambient limit if there was none yet.
  This covers only the plumes that were found. Gas that was missed, or that's left when a plume
  ends, does become background.
- **A plume is placed where the van was when the air entered the hose.** Its `peak_ms` is the time
  of its highest reading, less the hose's delay. Its location is interpolated between the fixes on
  each side of that time. It's unknown if either is missing or a `push_no_fix`, or they're over
  `max_gap_ms` apart. A position that comes later than `max_lag_ms` can leave locations unknown, but
  can't move one. The latitude is between those of the two fixes. The rest of the interpolation,
  including the longitude, is only tested.
- **A plume is reported with or without a fix.** Methane never waits for another stream beyond a
  fixed time. A rise that reaches the threshold is handed out as a plume, at the latest after
  `finish`, unless it's taken for drift or for calibration gas. Which rises are taken for drift, and
  how soon a plume ends, are only tested.
- **No plume is handed out that overlaps a known calibration or its flush.** Each plume is checked
  for that as it's handed out, so one that came before late word of a calibration may be its gas.
  `begin_calibration` says `late` if methane or ethane from that time on has already been used, and
  `in_time` whenever the word keeps to `max_lag_ms`.
- **A plume is handed out with no ratio, and as `unsure`, if the reading that gave its methane
  background is from a known calibration or its flush.** The same for its ethane background is only
  tested.
- **Every plume that was handed out is in exactly one site,** unless it's taken for calibration gas
  when the list is asked for. Then it's in none. The sites have no other plumes. Each is listed as it
  was handed out, except that late word of a calibration can take its ratio and make it `unsure`.
- **Every located plume is within the radius of its site's place, and no two sites are within the
  radius of each other.** Each middle is checked for that on every call, and isn't used if it fails.
  Located and unlocated plumes never share a site. That distances are measured correctly is only
  tested.
- **A site with one plume is exactly where that plume is.** That a site with more is at their middle
  is only tested.
- **A site with a pipeline plume is listed as pipeline.** A plume that late word has made `unsure`
  no longer counts. Which plumes are pipeline is only tested.
- **Asking for the list changes nothing,** since `sites` can only read the survey.
- **No call panics,** which `stet release` proves. Running out of memory still aborts.

*Taken for calibration gas* means two things in those rules. One is overlapping a known calibration
or its flush, which is proved. The other is looking like gas that's still washing out after the
flush, which is only tested. So it isn't proved that a real leak after a calibration is reported,
or that leftover gas gives no report.

The proofs are about the Stet source, and rely on Stet's standard library and compiler.

plumes.h lists some claims that begin with `every method` under "not proved". They say what each
call leaves unchanged. The header puts every claim of that form there, but these are proved for each
call that they cover, as `stet prove plumes.stet --list-claims -v` shows.

Only tested:
- Where plumes begin, end and are split, which rises are drift or steps, and that the background is
  the median of the latest clean air. These are compared with a slow model.
- That a leak on a moving background gets its own report, within the limits above. This is tried on
  generated drives whose leaks are known. The 60 s and 150 s limits are tried for steps from 1 to
  800 ppb, and tails that fall by 1 to 10 ppb a second are tried on level air. Thresholds from 30 to
  150 are tried on steady drifts, with evenly spread noise. The rates above were measured by hand.
- That a step levels off despite gaps and dropouts, and gusty or rich gas doesn't, on generated
  drives.
- That air of 5,100 ppb or more is never dismissed as drift. It's proved to be part of a rise,
  unless a calibration drops it.
- That losing the receiver changes nothing but the locations and sizes, that the value of an
  accepted calibration reading changes no report, that the interleaving of the streams doesn't
  matter, that a location is where a steadily moving van really was, and that a size takes each
  reading at its own speed. These are tried on generated drives.
- That a ratio is unknown, or within half of the truth, whichever ethane readings are missing, also
  on generated drives. They have sharp peaks on broad bases, and small plumes beside large ones.
- That late word of a calibration keeps its gas out of the ratios that are handed out afterward.
  This is tried for plumes from just before it, and on generated drives for those after its flush.
- That the ethane's background is a median, that its noise cancels, that uneven readings don't
  change a ratio, and that a ratio's limits are exact, on generated readings.
- That a refused reading changes no report, on generated drives.
- That zero gas which is washing out gives no report once its calibration is known, within the
  limits above, on generated drives.
- Which of the sites in reach a plume joins, a site's place, peak, passes and size, the source of a
  site with no pipeline plume, which are possible steps, and the order of the list. These are
  compared with a slow model, which groups and orders the sites without their middles. That also
  tests that a middle changes nothing but a site's place.
- The middle across the date line, at the poles and near the earth's center, by examples.
- Peaks, areas, exact ethane ratios, a plume's source, the ethane's delay and which settings are
  refused, by examples.
- That 20,000 plumes are listed in under a second, in seven layouts. Memory was measured by hand.
- The C caller, on a twelve-hour made-up drive. Nothing has been tried on a real van's data.
