import ./units { day_ms, pure_gas_ppb }

// No two places are further apart than this, along the earth's surface.
const half_way_around_m = 20_015_087

// Start from `Settings.typical`, and change what differs on your van. No time may be over a day.
pub data Settings {
  // How long air takes from the inlet to a methane reading.
  methane_delay_ms: Int,
  // The same for ethane, which may have an analyzer of its own.
  ethane_delay_ms: Int,
  // A rise is a plume once it's this far above the background. Use at least fifteen times the
  // noise's standard deviation, and at least what the background can drift in 50 s. With less, a
  // drift can be one long false plume that takes in the leaks on it.
  threshold_ppb: Int,
  // A plume's edges are where it's no more than this above the background.
  edge_ppb: Int,
  // The longest that a plume's lead or tail may stay between its edge and the threshold.
  skirt_ms: Int,
  // Two peaks are two plumes if the valley between them is at most this share of the lower one,
  // from 0 to 99. All three are measured from the background.
  valley_percent: Int,
  // How much of the latest clean air the background is the median of.
  background_ms: Int,
  // A rise that varies by less than the threshold for this long has become the background. One that
  // has lasted longer than this is no longer put down to drift.
  steady_ms: Int,
  // The most methane that ambient air can have. The background is never above it, and a richer rise
  // stays a plume however steady it is. One that's met with no background is measured against this.
  ambient_limit_ppb: Int,
  // Two readings of one stream that are further apart than this have a gap between them.
  max_gap_ms: Int,
  // How late another stream may be. Push whatever is stamped T before any methane reading that's
  // stamped after T plus this. Reports are held back for this long.
  max_lag_ms: Int,
  // How long the hose and the analyzers take to be clear of calibration gas, beyond their delay.
  flush_ms: Int,
  // A background that climbs faster than this during a plume is taken for part of the plume. Allow
  // half again as much as the fastest drift that you expect, for noise.
  drift_ppb_per_min: Int,
  // A lull is this long a stretch of calm air during a rise.
  lull_ms: Int,
  // Air is calm while it varies by at most this share of the threshold, from 0 to 99.
  lull_percent: Int,
  // A rise has also become the background once it has had `steady_ms` of lulls at one level, or at
  // a drifting one, with at most this long between them. That lets the van pass leaks meanwhile.
  lull_gap_ms: Int,
  // Clean air that stays more than the edge below the background for longer than this is the new
  // background. Anything shorter is taken for a dropout. Use twice the analyzer's longest dropout.
  // A step's `steady_ms` runs on through a gap or a dropout with at most this between its readings.
  fall_ms: Int,
  // The least methane that ambient air can have, up to the ambient limit. A leaner reading is
  // refused.
  ambient_floor_ppb: Int,
  // How far noise may put a plume's ethane out. Over its peak excess, that's its ratio's margin.
  ethane_doubt_ppb: Int,
  // The ethane ratio that divides pipeline gas from sewer gas, in thousandths, from 0 to 1,000.
  dividing_permille: Int,
  // A plume joins a site whose highest plume is at most this far away, up to half way around the
  // earth.
  site_radius_m: Int,
  // A site's plumes are one pass while each starts at most this long after the one before it ends.
  pass_gap_ms: Int,
}

// The setting that's out of range. Its case has the field's name.
pub type BadSetting =
  | methane_delay_ms
  | ethane_delay_ms
  | threshold_ppb
  | edge_ppb
  | skirt_ms
  | valley_percent
  | background_ms
  | steady_ms
  | ambient_limit_ppb
  | max_gap_ms
  | max_lag_ms
  | flush_ms
  | drift_ppb_per_min
  | lull_ms
  | lull_percent
  | lull_gap_ms
  | fall_ms
  | ambient_floor_ppb
  | ethane_doubt_ppb
  | dividing_permille
  | site_radius_m
  | pass_gap_ms

// The fields are plain Ints so that C gets a failure for a bad one, and not an abort.
pub type ValidSettings = Settings where it.find_bad() is none

// Settings for an analyzer that reads 1 to 10 times a second, with noise of a few ppb.
export fn Settings.typical(hose_delay_ms: Int) -> Settings {
  Settings {
    methane_delay_ms: hose_delay_ms,
    ethane_delay_ms: hose_delay_ms,
    threshold_ppb: 100,
    edge_ppb: 20,
    skirt_ms: 10_000,
    valley_percent: 50,
    background_ms: 30_000,
    steady_ms: 60_000,
    ambient_limit_ppb: 5000,
    max_gap_ms: 5000,
    max_lag_ms: 5000,
    flush_ms: 30_000,
    drift_ppb_per_min: 180,
    lull_ms: 10_000,
    lull_percent: 50,
    lull_gap_ms: 20_000,
    fall_ms: 10_000,
    ambient_floor_ppb: 1500,
    ethane_doubt_ppb: 3,
    dividing_permille: 10,
    site_radius_m: 30,
    pass_gap_ms: 30_000,
  }
}

pub fn Settings.find_bad(self) -> BadSetting? {
  if not 0 <= @methane_delay_ms <= day_ms { return :methane_delay_ms }
  if not 0 <= @ethane_delay_ms <= day_ms { return :ethane_delay_ms }
  if not 1 <= @threshold_ppb <= pure_gas_ppb { return :threshold_ppb }
  if not 0 <= @edge_ppb < @threshold_ppb { return :edge_ppb }
  if not 0 <= @skirt_ms <= day_ms { return :skirt_ms }
  if not 0 <= @valley_percent <= 99 { return :valley_percent }
  if not 1 <= @background_ms <= day_ms { return :background_ms }
  if not 1 <= @steady_ms <= day_ms { return :steady_ms }
  if not 0 <= @ambient_limit_ppb <= pure_gas_ppb { return :ambient_limit_ppb }
  if not 1 <= @max_gap_ms <= day_ms { return :max_gap_ms }
  if not 0 <= @max_lag_ms <= day_ms { return :max_lag_ms }
  if not 0 <= @flush_ms <= day_ms { return :flush_ms }
  if not 0 <= @drift_ppb_per_min <= pure_gas_ppb { return :drift_ppb_per_min }
  if not 1 <= @lull_ms <= day_ms { return :lull_ms }
  if not 0 <= @lull_percent <= 99 { return :lull_percent }
  if not 0 <= @lull_gap_ms <= day_ms { return :lull_gap_ms }
  if not 0 <= @fall_ms <= day_ms { return :fall_ms }
  if not 0 <= @ambient_floor_ppb <= @ambient_limit_ppb { return :ambient_floor_ppb }
  if not 0 <= @ethane_doubt_ppb <= pure_gas_ppb { return :ethane_doubt_ppb }
  if not 0 <= @dividing_permille <= 1000 { return :dividing_permille }
  if not 0 <= @site_radius_m <= half_way_around_m { return :site_radius_m }
  if not 0 <= @pass_gap_ms <= day_ms { return :pass_gap_ms }
  none
}
