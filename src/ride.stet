// How long a puzzle should last, and the size of grid that suits that.

pub table Ride | minutes: Int | side: Size | longest_run: Size {
  short        | 10           | 7          | 5
  regular      | 20           | 9          | 6
  long         | 40           | 12         | 7
}
