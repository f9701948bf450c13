// Sets of digits, as a solver would pencil them into a cell.

// A white cell holds 1 to 9, and 0 stands for a block.
pub type Digit = Int where 0 <= it <= 9

pub type Digits { bits: u16 } where bits < 1 << 10

Digits is Equal

pub fn Digits.has(self, digit: Digit) -> Bool { (@bits >> digit) & 1 == 1 }

pub fn Digits.empty() -> Digits {
  claim every digit: Digit { not result.has(digit) }

  Digits { bits: 0 }
}

pub fn Digits.one_to_nine() -> Digits {
  claim every digit: Digit { result.has(digit) == (digit != 0) }

  Digits { bits: 0b11_1111_1110 }
}

pub fn Digits.only(chosen: Digit) -> Digits {
  claim every digit: Digit { result.has(digit) == (digit == chosen) }

  Digits { bits: u16(1) << chosen }
}

pub fn Digits.union(self, other: Digits) -> Digits {
  claim every digit: Digit { result.has(digit) == (@has(digit) or other.has(digit)) }

  Digits { bits: @bits | other.bits }
}

pub fn Digits.intersection(self, other: Digits) -> Digits {
  claim every digit: Digit { result.has(digit) == (@has(digit) and other.has(digit)) }

  Digits { bits: @bits & other.bits }
}

pub fn Digits.difference(self, other: Digits) -> Digits {
  claim every digit: Digit { result.has(digit) == (@has(digit) and not other.has(digit)) }

  Digits { bits: @bits & ~other.bits }
}

pub fn Digits.includes(self, other: Digits) -> Bool {
  claim result == every digit: Digit {
    if other.has(digit) { @has(digit) }
  }

  other.difference(self).is_empty()
}

pub fn Digits.is_empty(self) -> Bool { @bits == 0 }

pub fn Digits.size(self) -> Int { @bits.count_ones() }

pub proof fn Digits.size_shows_if_alone(self, only: Digit) {
  claim if @size() == 1 and @has(only) {
    every digit: Digit { @has(digit) == (digit == only) }
  }

  claim if every digit: Digit {
    if @has(digit) { digit == only }
  } {
    @size() <= 1 and (@is_empty() or @has(only))
  }
}

pub proof fn Digits.equals_by_digits(self, other: Digits) {
  claim if every digit: Digit { @has(digit) == other.has(digit) } { self == other }
}

pub fn Digits.total(self) -> Int {
  var total = 0
  for digit in 0..10 {
    if @has(digit) { total += digit }
  }

  total
}

// A set's size counts its digits, and its total adds them up.
pub proof fn Digits.grows_by(self, digit: Digit) {
  require not @has(digit)
  claim @union(Digits.only(digit)).size() == @size() + 1
  claim @union(Digits.only(digit)).total() == @total() + digit
}

// Every set of the digits from 1 to 9, once each.
pub fn Digits.all_sets() -> List<Digits> {
  claim every set: Digits { result.has(set) == not set.has(0) } by {
    prove if not set.has(0) { result[set.bits / 2] == set }
  }

  List.filled_by(1 << 9, index => Digits { bits: u16(2 * index) })
}

pub fn Digits.lowest(self) -> Digit? {
  claim if result is some(digit) {
    @has(digit)
  } else {
    every digit: Digit { not @has(digit) }
  }

  if @bits == 0 { none } else { @bits.trailing_zeros() }
}

// Returns the set's digit if it has just one.
pub fn Digits.single(self) -> Digit? {
  claim if result is some(only) {
    every digit: Digit { @has(digit) == (digit == only) }
  }

  digit = try @lowest()
  if self == Digits.only(digit) { digit } else { none }
}

pub fn Digits.list(self) -> List<Digit> {
  claim every digit: Digit { result.has(digit) == @has(digit) }

  var digits = List<Digit>()
  for digit in 0..10 {
    if @has(digit) { digits.push(digit) }
  }

  digits
}

test "a set lists its digits in order" {
  set = Digits.only(9).union(Digits.only(2))
  expect set.list() == [2, 9] and set.size() == 2 and set.lowest() == 2 and set.single() is none
  expect set.total() == 11
  expect set.difference(Digits.only(2)).single() == 9
  expect set.intersection(Digits.only(3)).is_empty()
}

pub spec fn allows(marks: [Digits], filling: [Digit]) -> Bool {
  filling.size == marks.size and every cell in 0..marks.size { marks[cell].has(filling[cell]) }
}
