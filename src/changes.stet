// Says how each district's percentile changed, from its verdicts on two sides of a day.
import ./districts { District }
import ./uncertainty { Estimate }

pub table Trend | words: Str {
  slower        | "slower"
  faster        | "faster"
  unclear       | "no clear change"
}

// In seconds, at the target's percentile.
pub data Shift { before: Int, after: Int, change: Estimate, trend: Trend }

pub data Change { district: Text, shift: Shift? }

// Both sides list every district, in order of name.
pub fn compare(earlier: [District], later: [District]) -> List<Change> {
  require earlier.size == later.size
  require every i, district in earlier { district.name == later[i].name }

  // Each district is listed, with a finding exactly when both sides have a verdict.
  claim result.size == earlier.size
  claim every i, change in result {
    change.district == earlier[i].name and match (earlier[i].finding, later[i].finding) {
      (some(before), some(after)) => change.shift == shift(before.estimate, after.estimate)
      else => change.shift is none
    }
  }

  // It's never called slower or faster unless both have one, and its percentile moved that way.
  claim every i, change in result {
    (change.shift?.trend != :slower or is_quicker(earlier[i], later[i]))
      and (change.shift?.trend != :faster or is_quicker(later[i], earlier[i]))
  }

  List.filled_by(earlier.size, i => Change {
    district: earlier[i].name,
    shift: match (earlier[i].finding, later[i].finding) {
      (some(before), some(after)) => shift(before.estimate, after.estimate)
      else => none
    },
  })
}

spec fn is_quicker(one: District, other: District) -> Bool {
  one.finding is some(a) and other.finding is some(b) and a.estimate.value < b.estimate.value
}

fn shift(before: Estimate, after: Estimate) -> Shift {
  spec change = result.change
  claim result.before == before.value and result.after == after.value
  claim change.value == after.value - before.value
  claim is_hypotenuse(
    change.value - change.low,
    after.value - after.low,
    before.high - before.value,
  )
  claim is_hypotenuse(
    change.high - change.value,
    after.high - after.value,
    before.value - before.low,
  )
  claim (result.trend == :slower) == (change.low > 0)
  claim (result.trend == :faster) == (change.high < 0)

  value = after.value - before.value
  low = value - hypotenuse(after.value - after.low, before.high - before.value)
  high = value + hypotenuse(after.high - after.value, before.value - before.low)
  Shift {
    before: before.value,
    after: after.value,
    change: Estimate { value, low, high },
    trend: if low > 0 { :slower } else if high < 0 { :faster } else { :unclear },
  }
}

// `length` is √(a² + b²), rounded up.
spec fn is_hypotenuse(length: Int, a: Int, b: Int) -> Bool {
  length >= 0
    and length * length >= a * a + b * b
    and (length == 0 or (length - 1) * (length - 1) < a * a + b * b)
}

// A trip from a placeholder date takes so long that its square fits in neither an Int nor a float.
fn hypotenuse(a: Size, b: Size) -> Int {
  claim is_hypotenuse(result, a, b)

  square = i128(a) * a + i128(b) * b
  var low: Int = 0, high: Int = a + b
  while low < high {
    // The answer is always from `low` to `high`.
    invariant square <= high * high and (low == 0 or (low - 1) * (low - 1) < square)

    middle = (low + high) / 2
    if i128(middle) * middle < square { low = middle + 1 } else { high = middle }
  }

  low
}
