// The quantities that the command and the C model share. Their upper bounds are far beyond any real
// cell, and are what keeps the arithmetic on both sides from overflowing.

// Its `units` are whole microvolts.
pub type Millivolts = Decimal(3) where 0 <= it <= 1000

pub type Millibar = Int where 0 <= it <= 100_000

// The pressure of the room in millibar, and so of both gases in a calibration. No workshop has less
// than 500, and a check in gas that thin would hide a cell's wear.
pub type Ambient = Int where 500 <= it <= 100_000

// The pressure of pure oxygen in the pot, in millibar. The bench checks that it's above the
// ambient.
pub type Pot = Int
  where 0 <= it <= 100_000, "has to be above the ambient pressure, and at most 100000"

// Air is 20.9% oxygen. A pressure in millibar times one of these is that gas's oxygen in microbar.
pub const air_oxygen_per_mille = 209
pub const pure_oxygen_per_mille = 1000

// The model's gas is measured this finely so that the oxygen in air is exact.
pub type Microbar = Int where 0 <= it <= 100_000_000

// Its `units` are parts per million.
pub type Percent = Decimal(4) where 0 <= it <= 100

pub type Days = Int where 0 <= it <= 100_000
