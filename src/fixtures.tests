// Values that several test files share.
import ./model { Traits }

// At 1013 mbar it gives 10.5 mV in air, and 50.239 mV in oxygen. By the line from air that is
// 1012.9 mbar, so it reads 1012.
pub const typical = Traits {
  air_output: 10.5,
  drift_per_day: 0.01,
  limit: 150,
  wear_per_day: 0.125,
}
