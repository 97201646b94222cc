// The middle one of some numbers, which a few wild ones can't move far.

// Of an even number, it's the higher of the middle two.
pub fn median(values: [Int]) -> Int {
  claim values.has(result)
  claim every usual: Int {
    if values.size >= 3 and values.count(each => each != usual) <= 1 { result == usual }
  }

  sorted = values.sorted()
  prove every usual: Int {
    if values.size >= 3 and values.count(each => each != usual) <= 1 {
      sorted[values.size / 2] == usual
    }
  } by {
    two_are_counted(sorted, usual, 0, values.size / 2)
    two_are_counted(sorted, usual, values.size / 2, values.size - 1)
  }

  sorted[values.size / 2]
}

proof fn two_are_counted(values: [Int], usual: Int, one: Int, another: Int) {
  require 0 <= one < another < values.size
  claim if values[one] != usual and values[another] != usual {
    values.count(each => each != usual) >= 2
  }
}
