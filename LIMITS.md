# Limits
This page says when a leak can be missed, invented, misplaced or called a sewer, and how often that
was seen. The numbers are for the typical settings, and the rates were measured by hand on made-up
drives. [README.md](README.md#words-used-here) explains the words.

## Choosing the threshold
Set `threshold_ppb` to **at least fifteen times the noise** (its standard deviation), and **at least
what the background can drift in 50 s**. The typical 100 suits 6 ppb of noise and 2 ppb a second.

That was checked for thresholds from 30 to 150, within the limits below. No leak was lost without
noise, or on level air. With both the most noise and the fastest drift that the advice allows, about
one leak in 20,000 was, or up to one in 1,000 at ten readings a second. A step can then outlast its
60 s too, which cost up to one drive in 45 the leak just after it. So allow some margin. A threshold
over 100 needs a higher leak: at 150, a falling drift can hide one of 200 ppb. At 30, it can rarely
make a small second report of a leak's tail.

**Outside the advice, leaks are lost.** A drift becomes one long false plume, usually a sewer, which
takes in the leaks on it. With a threshold of 30, a drift of 2 ppb a second is one plume for as long
as it lasts. With 100, 10 ppb of noise and ten readings a second, half of the leaks on it are lost.

## Limits on a moving background
A leak gets a report of its own if it's at least 200 ppb high and 100 over the threshold, lasts at
most 10 s, and has 20 s of clear air on each side, in ambient air whose noise and drift are within
that advice. These are the limits to that:
- **Drift** is followed up to 2 ppb a second, up or down. The background lags it, so a leak's peak can
  be off by up to 150 ppb, and on a climb its area reads high and its ethane ratio low. Where a climb
  is cut short just after a leak, by a fall, a dropout or the end of the readings, its crest can be
  reported as a plume of under 150 ppb. A faster climb can be taken for one broad plume, which takes
  in the leaks on it.
- **On a climb of 2 ppb a second with 6 ppb of noise,** a leak can be followed by a false step of
  about 200 ppb, with no dropout. That was seen after 9 of 300 leaks at ten readings a second, and
  after 1 of 300 at one.
- **After a step up,** a leak can be merged with the step, or measured from the old background, if
  it begins within 60 s. That's 150 s if the step is *small*, which means under 200 ppb, or if other
  leaks keep interrupting. With one reading a second, 6 ppb of noise and the fastest drift, about
  one larger step in 3,500 takes over 60 s too, and rarely one of about 230 ppb on a falling drift
  is reported twice. The step's report has the place of the highest leak in it. Leaks that leave
  under 10 s of calm air between them count as gusty gas, and the step doesn't level off until they
  stop. A step under about 50 ppb is only learned from the clean air between leaks, so closely
  packed leaks can read that much high for longer.
- **A step that gaps or dropouts break** is reported in pieces, and only the last is `leveled_off`.
  One of 200 ppb or more levels off within 150 s, if they leave at most 10 s between good readings,
  with 30 s or more of steady air from one to the next. But a dip that stops within 20 ppb of the
  old background is clean air, and starts the count again. In air that's too rough for a lull, so
  does one that stays above the piece's background.
- **After a step down,** or leaving a plume that had leveled off, a leak that begins within 11 s can
  be missed, or measured from the old background.
- **After a slow tail,** a leak of under 200 ppb can be missed if the tail falls no faster than 3
  ppb a second, or about 4 with 6 ppb of noise. Such a tail is taken for a falling background.
- **A dropout** in clean air isn't followed by a plume if it lasts at most 5 s, or 10 s on level air.
  A longer one can be taken for a step down and a step up. So can one at the very first reading,
  at the start or after a calibration or a long gap, since that reading is taken for background.
  On a climb of over 1.5 ppb a second, even a short one soon after a leak can be followed by a false
  step of about 200 ppb. A dropout inside a plume or a step ends it, and the rest is another.
  Those are the limits for a dropout that stays at or above the floor. A deeper one is refused, and
  is a gap if it leaves over 5 s between readings.
- **Above the ambient limit,** air of 5,100 ppb or more is in a plume, however slowly it got there,
  unless it's ignored for a calibration. That plume may take in the leaks there. Air that hovers at
  5,100 ppb can give many reports.
- **A gap** in the methane ends a plume and keeps the background, so a climb across one is a step
  up. So is a climb during a long wait in gusty gas, counted from when the van leaves it.

Slow plumes can look like a moving background, if they overlap or stay over the threshold for more
than 50 s. One may then end early, and the next be measured from there. One that climbs no faster
than about 4 ppb a second may not be reported at all.

## Limits after a calibration
Readings are ignored for the hose's delay and a flush of 30 s, and then through any *wash-out*: the
climb of the methane as air replaces zero gas. That lasts until 10 s after the methane, under any
brief leak, last began to climb by over 3 ppb a second.
- **A wash-out gives no report** with normal noise of up to 6 ppb and one leak of up to 10 s, if the
  gas fades with a time constant of up to 30 s, or 25 s if word of the calibration is late. With no
  leak, that's 60 s. Of 100,000 such drives with a leak, one listed a false plume, of 112 ppb, and
  its word came during the climb. With 10 ppb of noise, up to about one in ten did. So did as many
  with slower gas, which a leak can lift over the floor long before the climb shows. A dropout, or a
  second leak within 20 s, can end a wash-out early too.
- **A leak in a wash-out is missed.** With a time constant of 20 s, that's for about 80 s after the
  gas is turned off. A plume of over 15 s can also be taken for a wash-out, and missed, if it begins
  within 10 s of the flush's end.
- **Gas that outlasts the flush** is otherwise taken for air. After a lean standard, the clean air
  is listed as a possible step. After span gas, a pipeline leak can be listed as a sewer.
- **Air above the ambient limit** that's met during a flush is ignored for as long as it lasts.
- **Late word** can cost a leak that the van is passing, though it's clear of the flush. Word of a
  calibration is refused once a later one is known, so its gas stays in the list.
- **A calibration hides every leak until `end_calibration` is called,** with no warning. If that's
  late, the leaks in between are lost, and if it never comes, so is the rest of the drive.

## Other limits
- **Pipeline gas can be listed as a sewer** if a step takes in the leak, if the leak is brief and
  the ethane analyzer responds more slowly than the methane's, or if ethane's "no reading" code is
  -100 or more, as -99 is. Don't push such a code.
- **A large leak can come after small ones** if a step takes it in, or if its size is unknown and a
  weaker pass of the same site has one.
- **Bad fixes ruin sizes.** One wild fix can put a small leak first. A fix that's pushed again with
  later times makes a size 0, or many times too large, so push each once.
- **With no receiver,** a whole street of leaks under 30 s apart is one site.
- **An analyzer that tops out** places a leak early, at the first of its highest readings.
- **Gas under the ambient limit** gives no report if the drive starts in it, or it builds up as
  slowly as a drift.
- **replay takes a last line that was cut short,** if what's left of it can be read.

## Time and memory
A week of readings at 10 Hz replays in about 5 s. That takes under 2 MB, and about 200 bytes more
for each plume, since they're kept for the list. Listing 20,000 plumes takes about 0.05 s. Memory
also grows for as long as one plume lasts, and while no methane is accepted:

| At 10 Hz | 1 hour | 12 hours | A week |
|-|-|-|-|
| In one plume | 8 MB | 87 MB | 1,200 MB |
| With no methane | 5 MB | 26 MB | 393 MB |
