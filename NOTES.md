# Notes

## Open questions about the spec
- Is it a dropout if a step's methane only falls back to the old background? One within the edge
  (20 ppb) of it is taken for clean air between two plumes, so the count of steady air begins again,
  and a step with such a dip every minute never levels off. Counting it as a dropout would mend
  that, but long, flat plumes with moments of clean air between them would become the background.

## Rules that must always hold
1. No reading belongs to two plumes.
2. Readings inside a plume never raise the background.
3. A calibration period never produces a leak report.
4. A plume seen without a position fix is still reported, with its location marked unknown.
5. A plume is placed where the van was when the air entered the hose, not when the analyzer saw it.
6. The reports don't depend on how the streams were interleaved, within the lag that's allowed.
7. A bad reading is refused and changes nothing, so the reports are those of the same drive without
   it. It never crashes the crew's program.
8. A brief leak that stands clear of the air on both sides of it gets a report of its own, within the
   limits that README.md gives, whether the background is level, drifting or has stepped.
9. The background is never above the ambient limit.
10. Every plume that was handed out is in exactly one site, unless a calibration spoils it. Then
    it's in none.
11. Every located plume is within the radius of the place where its site is listed, and no two
    sites are listed within the radius of each other.
12. A site with a pipeline plume is always listed as pipeline.
13. Asking for the sites changes no later answer.
14. Memory may grow with plumes, but not with readings, except during one plume, and while no
    methane is accepted.
15. Where sites are listed has no bearing on which sites there are, their plumes or their order.
16. A site with one plume is exactly where that plume is.
17. Zero gas that's washing out after a known calibration gives no report, within the limits that
    README.md gives.
18. No plume is listed as pipeline or sewer by a background that came from a known calibration or
    its flush.
19. A lasting step in ambient air becomes the background despite short gaps and dropouts.

## Other rules
- A lasting step up is reported once, as having leveled off, and then becomes the background. If
  gaps or dropouts break it, each piece is reported, and only the last has leveled off. Air that's
  too rich to be ambient stays a plume for as long as it lasts.
- Air that's the threshold or more above the ambient limit is in a plume, however slowly it got
  there, unless it's ignored for a calibration. Air that's less far above it can be clean air, and
  the background is then the limit.
- Calibration gas may enter at the inlet or at the analyzer. So the air which was in the hose when a
  calibration began is ignored.
- A plume's size is in ppb meters, and is unknown if the van's speed is for any of its readings. No
  leak rate is estimated.
- A methane reading has its own ethane if that's from readings which are at most half again as far
  apart as the methane's closest. A ratio is only doubted for missing ethane if a reading in the
  plume or in its background lacks its own.
- A rise has leveled off once it has varied by less than the threshold for `steady_ms` (60 s), at no
  more than `ambient_limit_ppb` (5,000). So has one with `steady_ms` of lulls that are at most
  `lull_gap_ms` (20 s) apart, each within `drift_ppb_per_min` (180) of the one before. Calm air that
  goes on after a lull counts too, and a split at a valley doesn't start the count again.
- Air from before a rise reached the threshold doesn't count toward those `steady_ms`, since
  measuring a small plume whole matters more than how soon a small step levels off.
- Noise may rarely keep a large step from leveling off in 60 s.
- If a tail runs out of `skirt_ms` in ambient air that's still within 50 ppb (`lull_percent`) of the
  threshold, the background is learned afresh from that air, unless the plume rose out of level air
  and stands clear of it. If its peak is within the edge of that air, the plume has leveled off.
- That isn't done while the tail is still falling back: it has come down from the threshold faster
  than `drift_ppb_per_min`, and the air is now over half the edge (10 ppb) under the tail's median.
- A lull counts as drift only if the plume's lead was above the edge all along, the lull isn't
  falling, and it's complete within `steady_ms` of the plume's start. So the shoulder of a plume on
  level air, a slow tail and a lull in a long wait stay in their plumes.
- Clean air that's more than the edge below the background for over `fall_ms` (10 s) becomes the
  background at once. A shorter fall is a dropout. While the background is under `fall_ms` old, a
  reading that's more than the edge below it isn't learned.
- The background is learned afresh at the start, after a calibration, and after a gap of over
  `steady_ms`. The first reading is then taken for background, so a plume that the van is already in
  is missed, unless it's above the ambient limit. Then it's measured against that limit, and its
  `background_ppb` is the limit.
- After a calibration, readings are ignored for the longer hose delay plus `flush_ms` (30 s), and
  then until the methane is at most the ambient limit, and isn't about to climb faster than a drift
  for the whole of `lull_ms`, leaving out any brief leak. Once it has climbed so, they're ignored
  until no such climb has begun for `lull_ms`. A leak in that time is missed. Gas that's within the
  ambient range, and hasn't begun to wash out by then, is taken for the background, so `flush_ms`
  still has to suit the van.
- A calibration that's made known after its readings were examined still holds, and the call says
  `late`. A plume that overlaps it is dropped whole, unless it has already been handed out.
  Unless the whole background has been learned since its flush, the survey starts again there and
  then, so a plume that the van is in is cut short or missed. If the methane had a gap there, and
  came back climbing as it does after zero gas, that climb counts as part of the flush. A plume
  whose ethane may have come from the calibration has no ratio.
- A background came from a calibration if that or its flush overlaps the time from the first to the
  last reading that either median was taken over, whatever those readings were.
- A gap in the methane ends a plume, and what follows the gap is another. The background is kept.
- A rise that reaches the threshold within `fall_ms` of the last one's last high reading goes on
  with its count of steady air and of lulls, if there was a gap or a dropout between them. There a
  dropout is a reading that's more than the edge below the first piece's background.
- The lowest reading of a valley belongs to the earlier plume. One reading can be a plume.
- Only the methane's clock releases reports. If that stream stops, or is refused as zero gas is, the
  last ones wait for it to resume, or for `finish`.
- Methane under `ambient_floor_ppb` (1,500) is refused as `bad_concentration`, during a calibration
  too, and before it's rounded. The floor itself is accepted. Refused readings can leave a gap.
- A reading or a calibration mark is refused as `bad_time` if it's over a day after the latest time
  that was accepted of any kind, including a `push_no_fix`. Exactly a day is accepted.
- The list of sites judges plumes by the calibrations that are known when it's asked for. One that
  hasn't ended spoils every plume from its start on, until it has. The climb out of zero gas counts
  as part of the flush here too.
- A late notice makes a plume that's already in hand `unsure` in the list, with no ratio, if its
  `end_ms` plus `ethane_delay_ms` and `max_gap_ms` reaches the calibration's start, however long
  after the calibration it was. A notice that's in time makes none `unsure`.
- So that rounding can't break a tie, distances within a micrometer of each other are equal, and so
  are ratios within 10^-12. Sites are ranked by their sizes in whole ppb meters.
- Of two sites, the earlier is the one whose highest plume peaked first.
- A site is listed at the middle of its plumes, weighted by peak excess, unless that would break
  rule 11, given where the other sites are listed. Then it stays at its highest plume. If two
  middles are too near each other, the site with the lower peak gives way first, or the later on a
  tie.
