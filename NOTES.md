# Notes

## Rules that must always hold
1. No reading belongs to two plumes.
2. Readings inside a plume never raise the background.
3. A calibration period never produces a leak report. Nor does zero gas that's washing out after a
   known one, within the limits that LIMITS.md gives.
4. A plume seen without a position fix is still reported, with its location marked unknown.
5. A plume is placed where the van was when the air entered the hose, not when the analyzer saw it.
6. The reports don't depend on how the streams were interleaved, within the lag that's allowed.
7. A bad reading is refused and changes nothing, so the reports are those of the same drive without
   it. It never crashes the crew's program.
8. A brief leak that stands clear of the air on both sides of it gets a report of its own, within the
   limits that LIMITS.md gives, whether the background is level, drifting or has stepped.
9. The background is never above the ambient limit.
10. Every plume that was handed out is in exactly one site, unless a calibration spoils it. Then
    it's in none.
11. A site is listed within the radius of each of its located plumes, and outside the radius of
    every other site. With one plume, it's exactly where that plume is. Where sites are listed has
    no bearing on which sites there are, their plumes or their order.
12. A site with a pipeline plume is always listed as pipeline.
13. Asking for the sites changes no later answer.
14. Memory may grow with plumes, but not with readings, except during one plume, and while no
    methane is accepted.
15. No plume is listed as pipeline or sewer by a background that came from a known calibration or
    its flush.
16. A lasting step in ambient air becomes the background despite short gaps and dropouts.

## Other rules
These add to what SPEC.md, README.md and LIMITS.md give.

### Readings
- The floor applies to methane before it's rounded, and the floor itself is accepted. A leaner
  reading is refused as `bad_concentration`.
- Only the methane's clock releases reports. If that stream stops, the last ones wait for it to
  resume, or for `finish`.

### The background
- The background is learned afresh at the start, after a calibration, and after a gap of over
  `steady_ms`. A plume that the van is already in is then missed, unless it's above the ambient
  limit. Then it's measured against that limit, and its `background_ppb` is the limit.
- While the background is under `fall_ms` old, a reading that's more than the edge below it isn't
  learned.

### Plumes
- The lowest reading of a valley belongs to the earlier plume. One reading can be a plume.
- A lull counts as drift only if the plume's lead was above the edge all along, the lull isn't
  falling, and it's complete within `steady_ms` of the plume's start. So the shoulder of a plume on
  level air, a slow tail and a lull in a long wait stay in their plumes.
- A methane reading has its own ethane if that's from readings which are at most half again as far
  apart as the methane's closest. A ratio is only doubted for missing ethane if a reading in the
  plume or in its background lacks its own.

### Steps
- Air is steady while it varies by less than the threshold. Lulls count together if each is within
  `drift_ppb_per_min` (180) of the one before. Calm air that goes on after a lull counts too, and a
  split at a valley doesn't start the count of lulls again. Air that's above the ambient limit never
  levels off, and stays a plume for as long as it lasts.
- Air from before a rise reached the threshold doesn't count toward its `steady_ms`, since
  measuring a small plume whole matters more than how soon a small step levels off.
- A rise that reaches the threshold within `fall_ms` of the last one's last high reading goes on
  with its count of steady air and of lulls, if there was a gap or a dropout between them. There a
  dropout is a reading that's more than the edge below the first piece's background.
- If a tail runs out of `skirt_ms` in ambient air that's still within 50 ppb (`lull_percent`) of the
  threshold, the background is learned afresh from that air, and if the peak is within the edge of
  that air, the plume has leveled off. That isn't done if the plume rose out of level air and stands
  clear of it. Nor is it while the tail is still falling back: it has come down from the threshold
  faster than `drift_ppb_per_min`, and the air is now over half the edge (10 ppb) under the tail's
  median.

### Calibrations
- Calibration gas may enter at the inlet or at the analyzer. So the air which was in the hose when a
  calibration began is ignored.
- A flush lasts for the longer hose delay plus `flush_ms` (30 s). Readings are then ignored until
  the methane is at most the ambient limit, and isn't about to climb faster than a drift for the
  whole of `lull_ms`, leaving out any brief leak. Gas that's within the ambient range, and hasn't
  begun to wash out by then, is taken for the background, so `flush_ms` still has to suit the van.
- After late word of a calibration, a plume that overlaps it is dropped whole, unless it has already
  been handed out. Unless the whole background has been learned since its flush, the survey starts
  again there and then, so a plume that the van is in is cut short or missed. A plume whose ethane
  may have come from the calibration has no ratio.
- If the methane had a gap at a calibration whose word was late, and came back climbing as it does
  after zero gas, that climb counts as part of the flush, in the list of sites too.
- A background came from a calibration if that or its flush overlaps the time from the first to the
  last reading that either median was taken over, whatever those readings were.

### Sites
- The list of sites judges plumes by the calibrations that are known when it's asked for. One that
  hasn't ended spoils every plume from its start on, until it has.
- Late word makes a plume that was already handed out `unsure` in the list, with no ratio, if its
  `end_ms` plus `ethane_delay_ms` and `max_gap_ms` reaches the calibration's start, however long
  after the calibration it was. Word that's in time makes none `unsure`.
- So that rounding can't break a tie, distances within a micrometer of each other are equal, and so
  are ratios within 10^-12. Sites are ranked by their sizes in whole ppb meters.
- Of two sites, the earlier is the one whose highest plume peaked first. If their peaks are equal
  and their middles are too near each other, the later gives way first.
