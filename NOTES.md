# Notes

## Open questions about the spec
- **Is a lasting step in methane a leak or a new background?** The readings can't tell. It's
  reported once, marked as having leveled off, and the background is then learned afresh from later
  readings. Air that's too rich to be ambient stays a plume for as long as it lasts.
- **Where does calibration gas go in?** It may be at the inlet or at the analyzer, so both are
  covered. The price is that the air which was in the hose when a calibration began is ignored.
- **What is a plume's size?** Both its peak and its area above the background are given. No leak
  rate is estimated, since that needs the wind.

## Rules that must always hold
1. No reading belongs to two plumes.
2. Readings inside a plume never raise the background.
3. A calibration period never produces a leak report.
4. A plume seen without a position fix is still reported, with its location marked unknown.
5. A plume is placed where the van was when the air entered the hose, not when the analyzer saw it.
6. The reports don't depend on how the streams were interleaved, within the lag that's allowed.
7. A bad reading is refused and changes nothing. It never crashes the crew's program.
