const usual = Standard {}

fn times(on_time: Size, late: Size) -> List<Int> {
  List.filled(on_time, 240) + List.filled(late, 241)
}

fn judge_certain(seconds: [Int], standard: Standard) -> Finding? {
  judge_all(incidents_in("West", seconds), Set.of(["West"]), standard)[0].finding
}

fn verdict_of(on_time: Size, late: Size) -> Verdict? {
  judge_certain(times(on_time, late), usual)?.verdict
}

test "a district needs 50 incidents, however good or bad they are" {
  expect verdict_of(0, 0) is none and verdict_of(49, 0) is none and verdict_of(0, 49) is none
  expect verdict_of(50, 0) == :meets and verdict_of(0, 50) == :misses
}

test "the same share of late trips is too close to call, until there are more of them" {
  expect verdict_of(93, 7) == :too_close and verdict_of(930, 70) == :meets
  expect verdict_of(87, 13) == :too_close and verdict_of(870, 130) == :misses
  expect verdict_of(900, 100) == :too_close
}

test "a good average doesn't hide a slow end" {
  finding =
    judge_certain(List.filled(160, 100) + List.filled(40, 400), usual) else panic("there are 200")
  expect finding.times == [100, 400, 400] and finding.verdict == :misses
}

test "the target's percentile is the same in the list and in the estimate" (more: List<u16>) {
  seconds = List.filled_by(50, i => i) + more.map(n => Int(n))
  finding = judge_certain(seconds, usual) else panic("there are at least 50")
  expect finding.times[1] == finding.estimate.value
}

fn incidents_in(district: Str, seconds: [Int]) -> List<Incident> {
  seconds.map(time => {
    trip = Trip { unit: "E1", seconds: time, hour: 0, distance: none }
    Incident { id: "", district, outcome: :trip(trip) }
  })
}

test "each district is judged on its own trips, and incidents with no trip don't make up the number" {
  canceled = Incident { id: "", district: "Hills", outcome: :gap(:canceled) }
  incidents = incidents_in("West", times(60, 0))
    + incidents_in("Hills", times(49, 0))
    + [canceled]
    + incidents_in("East", times(0, 60))
  summary = judge_all(incidents, Set(), usual)
    .map(it => (it.name, it.incident_count, it.trips.size, it.finding?.verdict))
  expect summary == [("East", 60, 60, :misses), ("Hills", 50, 49, none), ("West", 60, 60, :meets)]
}

test "the quickest and the slowest trips count toward a verdict" {
  slow = each(3600, 86_401, trips.longest_seconds)
  incidents = incidents_in("West", List.filled(35, 0) + List.filled(15, slow))
  finding = judge_all(incidents, Set(), usual)[0].finding else panic("there are 50")
  expect finding.times == [0, slow, slow] and finding.verdict == :misses
}

test "the minimum is raised just until all the trips could hardly be on one side by luck" {
  (percent, confidence) = (each(1, 5, 30, 50, 90, 99), each(50, 80, 95, 99))
  var fewest = 0, chance = 1.0
  while chance > F64(100 - confidence) / 200.0 {
    chance *= F64(max(percent, 100 - percent)) / 100.0
    fewest += 1
  }

  resampling = uncertainty.Resampling { resamples: 100, confidence }
  standard = Standard { percent, min_incidents: 1, resampling }
  expect judge_certain(times(fewest - 1, 0), standard) is none
  expect judge_certain(times(fewest, 0), standard)?.verdict == :meets
  expect judge_certain(times(0, fewest), standard)?.verdict == :misses
}

fn verdict_with_lost(on_time: Size, late: Size, lost: Size) -> Verdict? {
  unread = Incident { id: "", district: "West", outcome: :gap(:bad_row) }
  incidents = incidents_in("West", times(on_time, late))
    + List.filled(lost, unread)
    + List.filled(500, Incident { ..unread, outcome: :gap(:untimed) })
    + List.filled(500, Incident { ..unread, district: "Woods" })
  judge_all(incidents, Set(), usual)[0].finding?.verdict
}

test "a verdict stands just until the district's own incidents in doubt could turn it" {
  expect verdict_with_lost(54, 0, 6) == :meets and verdict_with_lost(54, 0, 7) == :in_doubt(7)
  expect verdict_with_lost(30, 20, 149) == :misses
  expect verdict_with_lost(30, 20, 150) == :in_doubt(150)
  expect verdict_with_lost(93, 7, 50) == :too_close and verdict_with_lost(49, 0, 50) is none
}

test "a trip that lacks seconds is in doubt if it's under a minute from the target, either way" {
  seconds = each(0, 180, 181, 240, 299, 300)
  exact = incidents_in("West", List.filled(50, seconds))
  rough = exact.map(it => Incident { ..it, lacks_seconds: true })
  plain = judge_all(exact, Set(), usual)[0].finding else panic("there are 50")
  expect plain.verdict == if seconds <= 240 { :meets } else { :misses }
  expect judge_all(rough, Set(), usual)[0].finding
    == if 180 < seconds < 300 { Finding { ..plain, verdict: :in_doubt(50) } } else { plain }
}
