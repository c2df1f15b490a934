// What a department asks of its engines, and how sure it wants to be.
import ./percentiles { Percent }
import ./uncertainty { Resampling }

pub type Positive = Int where it >= 1

// The target is that `percent` of calls are reached within `seconds`.
pub data Standard {
  percent: Percent = 90,
  seconds: Positive = 240,
  other_percents: List<Percent> = [50, 95],
  min_incidents: Positive = 50,
  resampling: Resampling = Resampling {},
}

// Lists the percentiles to report, in ascending order.
pub fn Standard.percents(self) -> List<Percent> {
  claim every percent: Percent {
    result.has(percent) == (percent == @percent or @other_percents.has(percent))
  }

  claim every j in 0..result.size {
    every i in 0..j { result[i] < result[j] }
  }

  var percents = List<Percent>()
  for percent in 1..100 {
    if percent == @percent or @other_percents.has(percent) { percents.push(percent) }
  }

  percents
}

// The minimum is raised if so few incidents couldn't bound the target's percentile.
pub fn Standard.fewest_incidents(self) -> Int {
  claim result >= @min_incidents

  max(@min_incidents, @resampling.fewest_incidents(@percent))
}

expect Standard { other_percents: [99, 90, 1, 1] }.percents() == [1, 90, 99]
expect Standard {}.fewest_incidents() == 50
expect Standard { min_incidents: 5 }.fewest_incidents() == 36
