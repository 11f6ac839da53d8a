// Holds readings until it's known what they are. Each then leaves once, oldest first, either for
// the background or for a plume. This is the only way to reach the background, so the two rules
// below hold whatever the detector decides.

import ./background { Background }
import ./sample { Sample }
import ./units { InletTime, Ppt, day_ms, max_stamp }

// A plume's times, and the reading that gave the background when its rise began.
pub data Span { first: InletTime, last: InletTime, background: Clean? }

pub data Clean { time: InletTime, methane: Ppt }

// The readings that are below this level, up to this time.
pub data Dropouts { below: Int, until: Int }

pub type Ledger {
  pub readonly held: List<Sample> = [],
  pub readonly background: Background,
  // Every reading up to this time has left.
  pub readonly settled_until: Int where -day_ms - 1 <= it <= max_stamp = -day_ms - 1,
  pub readonly plumes: ProofOnly<List<Span>> = proof_only([]),
  // Every reading that it was ever given.
  pub readonly given: ProofOnly<List<Sample>> = proof_only([]),
  // The background that the latest rise, or the clean reading since, was compared with. It's none
  // if none had been learned.
  pub readonly frozen: ProofOnly<Clean?> = proof_only(none),
}
  // **No reading belongs to two plumes.**
  claim every later in 0..@plumes.size {
    every earlier in 0..later { @plumes[earlier].last < @plumes[later].first }
  }
  // **No reading inside a plume is ever in the background.**
  claim every plume in @plumes {
    every clean in @background.samples { not plume.first <= clean.time <= plume.last }
  }
  claim if @frozen is some(clean) { @is_clean(clean.time, clean.methane) }
  claim @holds_end_of(@given)
  claim every clean in @background.samples {
    any sample in @given { identical(sample, clean) }
  }
  claim every plume in @plumes {
    if plume.background is some(clean) {
      clean.time < plume.first and @is_clean(clean.time, clean.methane)
    }
  }
  claim every plume in @plumes { plume.last <= @settled_until }
  claim every clean in @background.samples { clean.time <= @settled_until }
  claim every sample in @held { sample.time > @settled_until }
  claim every later in 0..@held.size {
    every earlier in 0..later { @held[earlier].time < @held[later].time }
  }

pub fn Ledger.new(take background: Background) -> Ledger {
  require background.samples.is_empty()

  Ledger { background }
}

// The time of the latest reading that it was given.
pub fn Ledger.newest(self) -> Int { @held.last()?.time else @settled_until }

// Whether it was given this reading, which has left and is outside every plume, now and for good.
pub spec fn Ledger.is_clean(self, time: Int, methane: Int) -> Bool {
  time <= @settled_until
    and @given.any(sample => sample.time == time and sample.methane == methane)
    and every plume in @plumes { not plume.first <= time <= plume.last }
}

// Whether it still has every plume that `earlier` had.
pub spec fn Ledger.continues(self, earlier: Ledger) -> Bool {
  @settled_until >= earlier.settled_until
    and @plumes.size >= earlier.plumes.size
    and every at in 0..earlier.plumes.size { @plumes[at] == earlier.plumes[at] }
}

// Whether it holds the last of these readings, with none left out.
pub spec fn Ledger.holds_end_of(self, samples: [Sample]) -> Bool {
  @held.size <= samples.size and identical(@held, samples[samples.size - @held.size..])
}

pub spec fn Ledger.ends_with(self, first: Int, last: Int) -> Bool {
  @plumes.last() is some(plume) and plume.first == first and plume.last == last
}

pub fn Ledger.hold(edit self, sample: Sample) {
  require sample.time > @newest()
  claim identical(@held, old @held + [sample])

  @held.push(sample)
  @given = proof_only(@given + [sample])
}

// Notes the background that a reading is compared with. Only proofs read the note.
pub fn Ledger.freeze_background(edit self) {
  claim @frozen.map(clean => min(clean.methane, @background.limit)) == @background.methane()

  spec source = @background.samples.items().first_where(sample => {
    min(sample.methane, @background.limit) == @background.methane()
  })

  @frozen = proof_only(source.map(sample => Clean { time: sample.time, methane: sample.methane }))
}

// Gives the oldest `count` readings to the background, except for any that are dropouts.
pub fn Ledger.learn(edit self, count: Int, dropouts: Dropouts? = none) {
  require 0 <= count <= @held.size

  if count == 0 { return }
  @settled_until = @held[count - 1].time
  for sample in @held[..count] {
    if dropouts is some(low) and sample.methane < low.below and sample.time <= low.until {
      continue
    }

    @background.learn(sample)
  }

  @held.remove_range(0, count)
}

// Removes the oldest `count` readings as one plume.
pub fn Ledger.remove_plume(edit self, count: Int) -> List<Sample> {
  require 1 <= count <= @held.size

  samples = copy @held[..count]
  @held.remove_range(0, count)
  @settled_until = samples[count - 1].time
  spec span = Span { first: samples[0].time, last: @settled_until, background: @frozen }
  @plumes = proof_only(@plumes + [span])
  samples
}

// Learns all that's held, and keeps only the clean air from `since` on as the background.
pub fn Ledger.relearn(edit self, since: InletTime) {
  @learn(@held.size)
  @background.forget_before(since)
}

pub fn Ledger.forget_background(edit self) { @background.forget() }
