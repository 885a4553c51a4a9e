// People give mileposts to a thousandth of a mile, and the rules count in feet.

pub const feet_per_mile = 5280

pub type Milepost = Decimal(3)

// Returns the nearest foot.
pub fn to_feet(milepost: Milepost) -> Int {
  claim (result * 1000 - milepost.units * 5280).abs() <= 500

  (milepost.units * feet_per_mile + 500).floor_div(1000)
}

// Returns the nearest milepost.
pub fn from_feet(feet: Int) -> Milepost {
  Milepost.units((feet * 1000 + feet_per_mile / 2).floor_div(feet_per_mile))
}

// A milepost that someone typed is shown back to them unchanged.
pub proof fn reads_back(milepost: Milepost) {
  require 0 <= milepost.units <= 1_000_000_000
  claim from_feet(to_feet(milepost)) == milepost
}

expect to_feet(1.0) == 5280
expect to_feet(2.41) == 12_725
expect "{from_feet(12_725)}" == "2.410"
