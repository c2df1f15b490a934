// Proves three rules of the verdicts, counting straight from the incidents.
part of districts

spec fn reached(name: Str, incidents: [Incident]) -> Int {
  incidents.count(incident => incident.district == name and incident.outcome is :trip(_))
}

spec fn reached_late(name: Str, incidents: [Incident], target: Int) -> Int {
  incidents.count(incident => {
    incident.district == name and incident.outcome is :trip(trip) and trip.seconds > target
  })
}

spec fn is_slow(name: Str, incidents: [Incident], standard: Standard) -> Bool {
  reached_late(name, incidents, standard.seconds) * 100
    > (100 - standard.percent) * reached(name, incidents)
}

// A district with too few incidents gets no verdict.
pub proof fn a_small_district_is_never_judged(
  incidents: [Incident],
  also_listed: Set<Text>,
  standard: Standard,
) {
  claim every district in judge_all(incidents, also_listed, standard) {
    district.finding is none or reached(district.name, incidents) >= standard.min_incidents
  } by {
    counts_each_trip(district.name, incidents)
  }
}

proof fn counts_each_trip(name: Str, incidents: [Incident]) {
  claim seconds_among(incidents_of(name, incidents)).size == reached(name, incidents)
}

// A slow district is never passed, and a quick one is never failed. That holds for its trips as
// they're logged, and whatever really became of its incidents in doubt.
pub proof fn no_verdict_goes_against_the_truth(
  logged: [Incident],
  truth: [Incident],
  also_listed: Set<Text>,
  standard: Standard,
) {
  require may_be_truth(truth, logged, standard.seconds)
  claim every district in judge_all(logged, also_listed, standard) {
    district.finding?.verdict
      != if is_slow(district.name, truth, standard) { :meets } else { :misses }
  } by {
    truth_is_bounded(district.name, logged, truth, standard.seconds)
  }
}

// So that proof covers the trips as they're logged.
pub proof fn the_logs_may_be_the_truth(logged: [Incident], target: Int) {
  claim may_be_truth(logged, logged, target)
}

proof fn truth_is_bounded(name: Str, logged: [Incident], truth: [Incident], target: Positive) {
  require may_be_truth(truth, logged, target)

  spec counts = tally(incidents_of(name, logged), target)
  spec late = reached_late(name, truth, target)
  claim counts.late <= late <= counts.late + counts.in_doubt
  claim counts.on_time <= reached(name, truth) - late <= counts.on_time + counts.in_doubt
}

// The order of the incidents can't change a district's verdict, or any of its figures.
pub proof fn order_is_ignored(
  a: [Incident],
  b: [Incident],
  also_listed: Set<Text>,
  standard: Standard,
) {
  require is_permutation(a, b)
  claim every one in judge_all(a, also_listed, standard) {
    every other in judge_all(b, also_listed, standard) {
      if one.name == other.name { one.finding == other.finding }
    }
  } by {
    judge_ignores_order(incidents_of(one.name, a), incidents_of(one.name, b), standard)
  }
}

proof fn judge_ignores_order(a: [Incident], b: [Incident], standard: Standard) {
  require is_permutation(a, b)
  claim judge(a, standard) == judge(b, standard)

  prove every time: Int {
    seconds_among(a).count_of(time) == seconds_among(b).count_of(time)
  } by {
    counts_each_time(a, time)
    counts_each_time(b, time)
  }

  prove is_permutation(seconds_among(a), seconds_among(b))
  prove identical(seconds_among(a).sorted(), seconds_among(b).sorted())
  prove tally(a, standard.seconds) == tally(b, standard.seconds)
  prove identical(trips_of(a).map(trip => trip.seconds), seconds_among(a))
  prove identical(trips_of(b).map(trip => trip.seconds), seconds_among(b))
  prove judge(a, standard)?.estimate == judge(b, standard)?.estimate
  prove judge(a, standard)?.times == judge(b, standard)?.times
}

proof fn counts_each_time(incidents: [Incident], time: Int) {
  claim seconds_among(incidents).count_of(time)
    == incidents.count(incident => incident.outcome is :trip(trip) and trip.seconds == time)
}
