// Divides the day into periods.
import ./trips { Hour }

// Each period runs from its start to the next one's, and the last runs on past midnight.
pub type Day { starts: List<Hour> } where starts.size > 0
  claim @starts.is_sorted()

pub fn Day.usual() -> Day { Day { starts: [6, 10, 16, 20] } }

pub Day is Shown {
  fn text(self) -> Text { @starts.map(hour => "{hour}").join(",") }
}

pub Day is FromText {
  misfit = "must be hours from 0 to 23, such as 6,10,16,20"

  fn read(text: Str) -> Day? {
    var starts = List<Hour>()
    for part in text.split(',') { starts.push_unique(try Hour.of(try part.trim().to_int())) }
    Day { starts: starts.sorted() }
  }
}

pub fn Day.period_count(self) -> Size { @starts.size }

pub fn Day.period_at(self, hour: Hour) -> Size {
  claim result < @period_count()

  // No other period has begun more recently, counting back across midnight.
  claim every start in @starts {
    (hour - @starts[result]).floor_mod(24) <= (hour - start).floor_mod(24)
  }

  @starts.find_last_where(start => start <= hour) else @starts.size - 1
}

pub fn Day.period_name(self, period: Size) -> Text {
  end = @starts[(period + 1) % @starts.size]
  "{@starts[period].zero_pad(2)}:00-{(if end == 0 { 24 } else { end }).zero_pad(2)}:00"
}

test "an hour is in the period that last began" {
  hours: List<Hour> = [0, 5, 6, 9, 10, 19, 20, 23]
  expect hours.map(hour => Day.usual().period_at(hour)) == [3, 3, 0, 0, 1, 2, 3, 3]
  expect Day.usual().period_name(3) == "20:00-06:00"
}

test "periods are read from their starting hours" {
  expect Day.read("18, 0,6,6")?.text() == "0,6,18"
  expect Day.read("0")?.period_name(0) == "00:00-24:00"
  expect Day.read(each("", "24", "6,", "noon")) is none
}
