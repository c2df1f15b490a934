// A percentile is always one of the values, and never a blend of two. So the 90th is within a
// target exactly when at least nine values in ten are.

pub type Percent = Int where 1 <= it <= 99

// Returns where the percentile is among `count` values in ascending order.
pub fn index(percent: Percent, count: Size) -> Size {
  require count > 0
  claim result < count
  claim result * 100 < percent * count <= (result + 1) * 100

  (percent * count).ceil_div(100) - 1
}

pub spec fn is_percentile(value: Int, values: [Int], percent: Int) -> Bool {
  values.count(other => other < value) * 100
    < percent * values.size
    <= values.count(other => other <= value) * 100
}

// Returns the least value that `percent` of the values don't exceed.
pub fn of(values: [Int], percent: Percent) -> Int {
  require values.size > 0
  claim is_percentile(result, values, percent)

  ascending = values.sorted()
  at = index(percent, values.size)
  ascending[at]
}

pub spec fn is_ascending(values: [Int]) -> Bool {
  every j in 0..values.size {
    every i in 0..j { values[i] <= values[j] }
  }
}

pub fn several(values: [Int], percents: [Percent]) -> List<Int> {
  require values.size > 0
  claim result.size == percents.size
  claim every i, percent in percents { is_percentile(result[i], values, percent) }
  claim if is_ascending(percents) { is_ascending(result) }

  ascending = values.sorted()
  percents.map(percent => ascending[index(percent, values.size)])
}

expect of([7], each(1, 50, 99)) == 7
expect of([10, 9, 8, 7, 6, 5, 4, 3, 2, 1], 90) == 9
expect of([10, 9, 8, 7, 6, 5, 4, 3, 2, 1], 91) == 10
expect of([5, 5, 1, 5], 50) == 5
expect several([4, 3, 2, 1], [25, 50, 51, 99]) == [1, 2, 3, 4]
