// How long a puzzle should last, and the size of grid that suits that.

pub table Ride | minutes: Int | side: Size | longest_run: Size {
  short        | 10           | 7          | 5
  regular      | 20           | 9          | 6
  long         | 30           | 11         | 7
}

// Whether this many seconds are within 15% of the ride.
pub fn Ride.is_about(self, seconds: Int) -> Bool {
  85 * 60 * @minutes <= 100 * seconds <= 115 * 60 * @minutes
}

expect Ride.regular.is_about(17 * 60) and not Ride.regular.is_about(17 * 60 - 1)
expect Ride.regular.is_about(23 * 60) and not Ride.regular.is_about(23 * 60 + 1)
