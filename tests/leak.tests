// A made-up leak that knows where it is, so that a test can look for its report.

import random
import ../src/plume { Plume }

// It's flat-topped, or else pointed.
pub data Leak { start_ms: Int, length_ms: Int, height_ppb: F64, is_flat: Bool }

// A leak of at most 10 s, which is flat one time in `flat_odds`.
pub fn Leak.draw_brief(
  edit rng: random.Rng,
  start_ms: Int,
  least_ppb: F64 = 200.0,
  flat_odds: Int = 2,
) -> Leak {
  Leak {
    start_ms,
    length_ms: 2000 * (1 + rng.below(5)),
    height_ppb: [least_ppb, 250.0, 500.0, 4000.0][rng.below(4)],
    is_flat: rng.below(flat_odds) == 0,
  }
}

pub fn Leak.end_ms(self) -> Int { @start_ms + @length_ms }

pub fn Leak.ppb_at(self, time_ms: Int) -> F64 {
  if not @start_ms <= time_ms < @end_ms() { return 0.0 }
  if @is_flat { return @height_ppb }
  half_ms = F64(@length_ms) / 2.0
  @height_ppb * (1.0 - (F64(time_ms - @start_ms) - half_ms).abs() / half_ms)
}

pub fn Leak.has_peak_of(self, plume: Plume) -> Bool { @ppb_at(plume.peak_ms) > 0.0 }
