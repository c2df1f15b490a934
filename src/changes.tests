fn around(low: Int, value: Int, high: Int) -> Estimate { Estimate { value, low, high } }

test "each end of a change's interval comes from opposite ends of the two sides'" {
  (before, after) = (around(170, 180, 200), around(250, 280, 320))
  expect shift(before, after)
    == Shift { before: 180, after: 280, change: around(63, 100, 142), trend: :slower }
  expect shift(after, before)
    == Shift { before: 280, after: 180, change: around(-142, -100, -63), trend: :faster }
}

test "an interval that touches zero is no clear change" {
  before = around(150, 160, 200)
  (touching, clear) = (around(180, 210, 220), around(181, 211, 221))
  expect shift(before, touching).change.low == 0
  expect shift(before, touching).trend == :unclear and shift(touching, before).trend == :unclear
  expect shift(before, clear).trend == :slower and shift(clear, before).trend == :faster
  expect shift(around(9, 9, 9), around(9, 9, 9)).trend == :unclear
}

test "a root is rounded up exactly, even for the longest trips" {
  scale = each(1, 1000, 325_000_000_000)
  expect hypotenuse(3 * scale, 4 * scale) == 5 * scale
  expect hypotenuse(4 * scale, 0) == 4 * scale and hypotenuse(1, 4 * scale) == 4 * scale + 1
  expect hypotenuse(0, 0) == 0
}

fn district(name: Str, seconds: Int?) -> District {
  finding = seconds.map(n => {
    districts.Finding { times: [n], estimate: around(n, n, n), verdict: :meets }
  })

  District { name, incident_count: 0, trips: [], finding }
}

test "a district has a finding only if both sides have a verdict" {
  earlier = [district("A", 100), district("B", none), district("C", 100), district("D", none)]
  later = [district("A", 99), district("B", 100), district("C", none), district("D", none)]
  expect compare(earlier, later).map(change => (change.district, change.shift?.trend))
    == [("A", :faster), ("B", none), ("C", none), ("D", none)]
}
