// Finds the lulls in a rise: short stretches of calm air, which show where the background may be.

import ./levels { is_calm, is_within_drift }
import ./median { lower_middle }
import ./sample { Sample }
import ./settings { ValidSettings }
import ./units { InletTime, Ppt, day_ms }

// Its level is the median of its readings.
pub data Lull { since: InletTime, level: Ppt }

pub type Lulls { stretch: Stretch, run: Run? = none }
  claim if @run is some(run) { 0 <= run.calm_ms <= run.calm_until + day_ms }

// The latest calm readings, which may yet make a lull.
type Stretch { since: InletTime, readings: List<Ppt>, lowest: Ppt, highest: Ppt }
  claim not @readings.is_empty()

// Lulls that follow one another at the same level, or at a drifting one. The calm air that goes on
// after a lull is part of the run too, and a leak that's passed between two lulls isn't.
type Run { last: Lull, calm_until: InletTime, calm_ms: Int }

pub fn Lulls.new(first: Sample) -> Lulls { Lulls { stretch: Stretch.new(first) } }

// The next lull can't begin before this.
pub spec fn Lulls.since(self) -> InletTime { @stretch.since }

pub spec fn Lulls.is_no_later_than(self, time: Int) -> Bool {
  @stretch.since <= time and if @run is some(run) { run.calm_until <= time } else { true }
}

// How much calm air the latest run of lulls has had.
pub fn Lulls.calm_ms(self) -> Int { @run?.calm_ms else 0 }

// Has the next lull begin no earlier than `first`. The run goes on.
pub fn Lulls.begin_at(edit self, first: Sample) { @stretch = Stretch.new(first) }

// Returns the lull that `next` completes, if there is one. The one after it begins at `next`.
pub fn Lulls.add(edit self, next: Sample, settings: ValidSettings) -> Lull? {
  proved require @is_no_later_than(next.time)
  claim @is_no_later_than(next.time) and @since() >= (old self).since()
  claim if result is some(lull) { lull.since == (old self).since() }

  @stretch.add(next)
  if not is_calm(settings, @stretch.highest - @stretch.lowest) {
    @begin_at(next)
    return none
  }

  since = @stretch.since
  if edit @run is some(run) and run.calm_until >= since {
    run.calm_ms += next.time - run.calm_until
    run.calm_until = next.time
  }

  if next.time - since < settings.lull_ms { return none }

  lull = Lull { since, level: @stretch.median() }
  calm_ms = if @run is some(run) and run.is_continued_by(lull, settings) {
    run.calm_ms + next.time - max(run.calm_until, since)
  } else {
    next.time - since
  }

  @run = Run { last: lull, calm_until: next.time, calm_ms }
  @begin_at(next)
  lull
}

fn Stretch.new(first: Sample) -> Stretch {
  Stretch {
    since: first.time,
    readings: [first.methane],
    lowest: first.methane,
    highest: first.methane,
  }
}

fn Stretch.add(edit self, sample: Sample) {
  @readings.push(sample.methane)
  @lowest = min(@lowest, sample.methane)
  @highest = max(@highest, sample.methane)
}

fn Stretch.median(self) -> Ppt { @readings.sorted()[lower_middle(@readings.size)] }

fn Run.is_continued_by(self, lull: Lull, settings: ValidSettings) -> Bool {
  lull.since - @calm_until <= settings.lull_gap_ms
    and is_within_drift(settings, (lull.level - @last.level).abs(), lull.since - @last.since)
}
