// Distances and paces are whole numbers, so that sums and comparisons are exact.

// Tenths of a kilometer, up to a 200 km ultra.
pub type Distance = Int where 1 <= it <= 2000

pub const kilometer = 10
pub const longest_distance: Distance = 2000

// Seconds per kilometer, from a sprint to a slow walk. A smaller number is faster.
pub type Pace = Int where 120 <= it <= 1200

// A distance times a pace is in tenths of a second.
const tenths_per_minute = 600

// How long a distance takes, rounded up.
pub fn minutes_at_most(distance: Distance, pace: Pace) -> Int {
  claim (result - 1) * 600 < distance * pace <= result * 600

  (distance * pace).ceil_div(tenths_per_minute)
}

// How long a distance takes, rounded down.
pub fn minutes_at_least(distance: Distance, pace: Pace) -> Int {
  claim result * 600 <= distance * pace < (result + 1) * 600

  distance * pace / tenths_per_minute
}

// 5 km at 5:30 takes 27 and a half minutes.
expect minutes_at_most(50, 330) == 28 and minutes_at_least(50, 330) == 27

// How far she runs in that time, rounded up to a tenth of a kilometer.
pub fn distance_at_most(minutes: Int, pace: Pace) -> Int {
  claim (result - 1) * pace < minutes * 600 <= result * pace

  (minutes * tenths_per_minute).ceil_div(pace)
}

// How far she runs in that time, rounded down.
pub fn distance_at_least(minutes: Int, pace: Pace) -> Int {
  claim result * pace <= minutes * 600 < (result + 1) * pace

  (minutes * tenths_per_minute).floor_div(pace)
}

// An hour at 6:20 is 9.47 km.
expect distance_at_most(60, 380) == 95 and distance_at_least(60, 380) == 94
