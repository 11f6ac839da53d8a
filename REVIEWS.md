# Reviews
These describe the commits that they name. Bugs 1, 2, 5 and 6 have since been fixed, and the advice
behind bug 4 corrected. README.md gives bug 3 and the other findings as limits.

## 2027-01-08, at 33c9ffd
I tried the released library through replay, and through callers of my own. These found nothing:
- 3,000 layouts with many ties, at the date line and the poles too, and with radii from 0 to the
  largest. The groups and places matched a model that I wrote from README.md, to a millimeter.
- 800 drives with gaps and a calibration, each in four interleavings up to `max_lag_ms`, with bad
  readings and calls of `sites` mixed in. The plumes and sites never changed.
- 1,500 noisy drives with known leaks, on drifts of up to 2 ppb a second. Each had its own report.
- README.md's C sample, an empty log, and the same log twice.

Unless it says otherwise, each case below has typical settings and no hose delay. Methane, ethane
and a fix are read once a second from t = 0 to 399 s. Methane is 2,000 ppb and ethane 2. The van is
at longitude -71 and latitude 42 + t / 10,000. A *leak* adds methane, and 3% as much ethane.

### Bugs, worst first
**1. Zero gas that's washing out is reported as a plume, if the analyzer has a little noise.**
- Input: methane and ethane are read ten times a second. A calibration runs from t = 100 to 160, and
  both marks are in time. Methane is 0 during it, and then 2000 - 2000 × exp(-(t - 160) / 20). The
  only noise is +11 ppb at t = 190.1 and -11 at 190.2.
- Right: no plume, as without those two errors. SPEC.md and rule 3 say that a calibration never
  gives a leak report. NOTES.md only excepts gas that hasn't begun to wash out.
- Got: a plume of 426 ppb from t = 191.6 to 274.3, on a background of 1,567. It's listed as a sewer
  and a possible step, with a size of 308,312.
- It also disguises real leaks. Add a leak of 500 for 270 <= t < 273. Without the two errors, that's
  a pipeline site. With them, it's part of the false plume, and is listed as a **sewer**, at 0.14%.
- With normal noise in place of the two errors, a deviation of 4, 5 and 6 ppb gave a false plume in
  6, 34 and 40 of 40 drives, and 3 ppb gave none. With 12 in place of the 20, 6 ppb gave one in 13
  of 40. At one reading a second, with the 20, 6 ppb gave one in 4 of 40.
- A leak in the wash-out does it with no noise. At one reading a second, a leak of 500 at t = 200 is
  missed, as NOTES.md allows, but there's then a false plume of 195 ppb at t = 279, 880 m further on.

**2. After late word of a calibration, its gas can still be a plume's background, and a pipeline
leak is then listed as a sewer.**
- Input: methane is 1,800 from t = 100 to 160, from a standard that's a little leaner than the air.
  There are leaks of 1,000 at t = 195 and 205. Just after the readings of t = 225, a calibration from
  100 to 160 is made known.
- Right: the site at 42.0205 is pipeline, at 3%, as it is when the word is in time, or at worst
  `unsure`. Its plume is handed out after the notice, so the advice to check the plumes in hand
  doesn't cover it. README.md said that "a late notice keeps calibration gas out of later ratios".
- Got: that plume has a background of 1,800 and a ratio of 0.65%, and its site is a **sewer**, with a
  size of 51,150 in place of 11,119. Word at t = 245 also makes it a sewer.
- Calibration ethane does the same. Leave the methane at 2,000, and have ethane of 50 from t = 100
  to 180, which is within the flush. There's a leak of 1,000 from t = 197 to 200, and the same word
  comes after t = 210. The ratio is -1.8%, and the site is a sewer. With word in time, it's 3%.

**3. Memory grows with readings, in rich air or while the methane is silent.**
- Input: all three streams are read ten times a second, and `next_plume` is called after each
  reading. From t = 60 on, either methane stays at 6,000, as in a van that's left running in a gassy
  depot, or the methane stops and the other two streams go on.
- Right: about 1.4 MB, as in clean air, since there's one plume at most. Rule 14 says that memory
  doesn't grow with readings, and README.md that a week takes under 2 MB.
- Got, at the most resident:

  | | 1 hour | 12 hours | a week |
  |-|-|-|-|
  | Rich air | 8 MB | 81 MB | 1,109 MB |
  | No methane | 5 MB | 26 MB | 394 MB |

### For the owner to decide
I saw each of these. They may be as you want them, but could mislead a crew.

Not in README.md or NOTES.md:
- **A late `end_calibration` loses leaks with no warning.** A calibration from t = 100 to 160 is begun
  in time, and its end is entered at t = 250. A leak at 220 is never reported, and the call succeeds.
  Only `begin_calibration` can say `late`.
- **One wild fix puts a small leak first.** With a fix of 0, 0 at t = 101, a leak of 200 at t = 100
  has a size of 1,690,183,412, and comes before a leak of 20,000.
- **replay takes a last line that was cut short.** A log that ends in `fix 100000 42.01 -7`, with no
  newline, puts a plume of t = 100 at longitude -7, and replay exits with 0.

Already given there:
- **A site isn't always at its middle,** which is NOTES.md's open question. The van turns back at
  t = 150, with leaks of 300, 1,000, 900 and 900 at t = 98, 100, 102 and 198. The site is at 42.01,
  11 m from its middle. Nothing in the list says which sites stayed.
- **A large leak can come after small ones.** One of 50,000 at t = 130, on a step of 300 from t = 100,
  is a possible step, and comes after a leak of 300. So does one of 50,000 that's met while parked,
  since its size is 0.
- **Rich gas that's met during a flush is ignored for as long as it lasts.** After a calibration from
  t = 100 to 160, methane of 50,000 from t = 185 to 799 gives no report.
- **Late word can cost a leak that's clear of the flush.** If that calibration is made known at
  t = 220, methane of 4,000 from t = 210 to 214 gives no report.
- **A lean standard that outlasts the flush gives a report.** If that calibration is known in time,
  and its 1,800 ppb lasts until t = 205, the clean air after it is listed as a possible step.
- **Gas under the ambient limit can go unreported.** A climb to 4,500 at 2.5 ppb a second gives no
  report, and nor does a drive that starts in 4,900.
- **One time that's an hour ahead costs that hour.** If the methane of t = 50 is stamped so, the rest
  of the drive's is refused, and a leak at t = 100 is lost.

## 2027-01-08, a second review, at 4473158
I looked where the first review didn't: at other settings, hose delays, more noise, repeated gaps,
the ethane ratio and threads. I used replay, and callers of my own. These found nothing:
- 3,000 drives with 17,835 known leaks, after steps, dropouts, gaps and calibrations, with two hose
  delays and up to 3 ppb of noise. Each leak had one report, in its place, and none was a sewer.
- 3,000 drives with odd settings, from their least to their greatest values. Nothing panicked, and
  the answers didn't change when streams lagged or ran ahead, or all was pushed before `next_plume`.
- 3,000 dropouts of up to 5 s, soon after a start, a step, a leak or a gap. None gave a plume.
- Four threads on one survey behind a mutex, a survey for each thread, and 3,000 lists that were
  freed by another thread. Twelve hours at 10 Hz took under 3 s, even with windows of a day.

The cases have the first review's settings and drive, unless they say otherwise. The bugs' numbers
go on from its, since README.md refers to those.

### Bugs, worst first
**4. With a lower threshold or a noisier analyzer, a drift is one false plume that swallows leaks.**
- Input: `threshold_ppb` is 30, as suits a quiet analyzer. For t up to 899, methane is 2,000 + 2t,
  with no noise. There are leaks of 250 that last 3 s, at t = 300, 500 and 700.
- Right: three plumes, as with a threshold of 100, or with 30 on level air. README.md says that all
  the settings can be changed, and these follow plumes.h: the threshold is over ten times the noise,
  and `drift_ppb_per_min` is half again the drift. Rule 8 gives each leak a report.
- Got: one plume of 1,794 ppb from t = 13 to 899, listed as a **sewer** at the last fix. No leak has
  a report. Raising `drift_ppb_per_min` to 1,000 changes nothing.
- Typical settings do it too, at ten readings a second with normal noise of 10 ppb. That's more than
  README.md's "a few", but plumes.h allows it. Of 20 such drives, 17 lost leaks, 31 of the 60 in
  all, to false plumes of up to 586 s. With 9 ppb, 3 were lost, and with 8, none.
- Less noise can give a false report and lose nothing. On that drift, with 6 ppb, 6 of 160 leaks of
  1,000 were followed by a step of about 200 ppb, some 800 m on, though there was no dropout.

**5. A step never becomes the background if the methane has a short gap every minute.**
- Input: the drive lasts an hour. Methane is 2,300 from t = 100 on, and has no reading when t mod 60
  is from 55 to 59, as from an analyzer that pauses. There's a leak of 1,000 at t = 987.
- Right: the step is reported once, or in a few pieces, and the leak is a pipeline site at the top
  of the list, as it is without the gaps. NOTES.md says that a lasting step becomes the background.
  README.md lets a gap end a plume, but only lets this step take in leaks for 60 s. The leak is 887 s
  after it, and over 25 s from any gap, so rule 8 covers it.
- Got: 59 sites, one for each minute, all on a background of 2,000. None is marked as a possible
  step. The leak is part of a 54 s plume, reads 0.17%, and is listed **last, as a sewer**.
- With no gaps and no leak, a dropout to 1,800 in every 50th reading gives 70 reports of the step.

**6. A few missing ethane readings turn a pipeline leak into a sewer.**
- Input: a leak adds 150 from t = 93 to 110, except that it adds 2,000 from t = 100 to 103. Those
  four seconds have no ethane reading. All the other ethane is exact.
- Right: 3%, as with those readings, or else no ratio and `unsure`, since 79% of the area had no
  ethane measured. README.md says that "a ratio is unknown, or within half of the truth, whichever
  ethane readings are missing".
- Got: 0.80%, and a **sewer**. If the reading of t = 104 is missing too, it's rightly `unsure`.
- It seems to take a sharp peak on a broad base. None of 4,000 smooth plumes did it.

### For the owner to decide
I saw each of these. They may be as you want them, but could mislead a crew.

Four more ways for pipeline gas to be listed as a **sewer**, and not as `unsure`. The documents hint
at each, but don't say that it can change the source:
- **Span gas that outlasts the flush.** A calibration from t = 100 to 160 is known in time. It adds
  8,000 of methane and 500 of ethane, which then fall as exp(-(t - 160) / 30). A leak of 500 from
  t = 230 to 232, which is 40 s after the flush, reads -1.74%.
- **A leak soon after a step.** One of 1,000 at t = 130, on a step of 300 from t = 100, reads 0.15%.
- **A slower ethane analyzer.** At ten readings a second, a leak of 1,000 that lasts 1 s reads 0.58%
  if the ethane follows with a time constant of 2 s, though its whole area is still 3%.
- **A "no reading" code of -99,** which is accepted as ethane. One at t = 101 makes a leak of 1,000
  from t = 100 to 103 read -0.27%.

Others:
- **A second pass can sink the largest leak.** There are leaks of 300 at t = 60 and 50,000 at 100,
  and no fix at 101. The large one has an unknown size, and comes first. If the van turns back at
  t = 150, and meets 150 there at t = 200, the site's size is that pass's 1,668, and it comes last.
- **A repeated fix ruins sizes.** If each second's fix is pushed ten times, 100 ms apart, a leak of
  1,000 from t = 100 to 103 has a size of 0, or 444,780 with a hose delay of 100 ms, for 44,478.
- **An analyzer that tops out places a leak early.** A leak of 200,000 × exp(-(t - 100)² / 8) that's
  cut off at 20,000 is placed at its first highest reading, 44 m before its middle.
- **A calibration that's never ended hides the rest of the drive.** With one from t = 100, a leak of
  5,000 at 300 gives no report. Neither `finish` nor replay warns of it, and replay exits with 0.
- **Word of a calibration is refused once a later one is known.** With one from t = 200 to 230 known,
  word of one from 50 to 80 is `out_of_order`, so its gas stays in the list, as a pipeline site.
- **With no receiver, a whole street is one site.** Thirteen leaks, 25 s apart, are listed as one.
