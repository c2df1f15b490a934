// Judges each district against the target, from its own trips.
import ./incidents { Incident, trips_of }
import ./percentiles { is_ascending, is_percentile }
import ./standards { Positive, Standard }
import ./trips { Trip }
import ./uncertainty { Estimate }

pub type Verdict =
  | meets
  | misses
  | too_close
  | in_doubt(Size)  // It would meet or miss, but this many incidents in doubt could turn that.

pub data Finding {
  times: List<Int>,    // in seconds, for each of the standard's percentiles
  estimate: Estimate,  // of the target's percentile
  verdict: Verdict,
}

pub data District { name: Text, incident_count: Int, trips: List<Trip>, finding: Finding? }

// A district's incidents that are certainly on time, certainly late, or could be either.
data Tally { on_time: Size, late: Size, in_doubt: Size }

fn is_in_doubt(incident: Incident, target: Positive) -> Bool {
  match incident.outcome {
    :trip(trip) => incident.lacks_seconds and (trip.seconds - target).abs() < 60
    :gap(gap) => gap == :bad_row
  }
}

fn certain_seconds(incident: Incident, target: Positive) -> Int? {
  :trip(trip) = incident.outcome else return none
  if is_in_doubt(incident, target) { none } else { trip.seconds }
}

fn tally(incidents: [Incident], target: Positive) -> Tally {
  claim result.in_doubt == incidents.count(incident => is_doubtful(incident, target))

  Tally {
    on_time: incidents.count(it => certain_seconds(it, target) is some(time) and time <= target),
    late: incidents.count(it => certain_seconds(it, target) is some(time) and time > target),
    in_doubt: incidents.count(it => is_in_doubt(it, target)),
  }
}

fn verdict(estimate: Estimate, counts: Tally, standard: Standard) -> Verdict {
  Tally { on_time, late, in_doubt } = counts
  needed = (standard.percent * (on_time + late + in_doubt)).ceil_div(100)
  if estimate.high <= standard.seconds {
    if on_time >= needed { :meets } else { :in_doubt(in_doubt) }
  } else if estimate.low > standard.seconds {
    if on_time + in_doubt < needed { :misses } else { :in_doubt(in_doubt) }
  } else {
    :too_close
  }
}

spec fn is_enough(on_time: Int, late: Int, standard: Standard) -> Bool {
  on_time * 100 >= standard.percent * (on_time + late)
}

spec fn enough_on_time(seconds: [Int], standard: Standard) -> Bool {
  seconds.count(time => time <= standard.seconds) * 100 >= standard.percent * seconds.size
}

fn judge(seconds: [Int], counts: Tally, standard: Standard) -> Finding? {
  // A district gets a verdict exactly when it has enough incidents.
  claim (result is none) == (seconds.size < standard.fewest_incidents())

  // It meets or misses the target exactly when its whole interval is on that side, and its share
  // would be too if every incident in doubt went against it.
  claim if result is some(finding) {
    spec (is_quick, is_late) =
      (finding.estimate.high <= standard.seconds, finding.estimate.low > standard.seconds)
    (finding.verdict == :meets)
        == (is_quick and is_enough(counts.on_time, counts.late + counts.in_doubt, standard))
      and (finding.verdict == :misses)
        == (is_late and not is_enough(counts.on_time + counts.in_doubt, counts.late, standard))
      and (finding.verdict == :too_close) == not (is_quick or is_late)
  }

  claim if result?.verdict is some(:in_doubt(count)) { count == counts.in_doubt }

  // Whatever the resamples say, a verdict never goes against a count of the trips.
  claim if result?.verdict == :meets { enough_on_time(seconds, standard) }
  claim if result?.verdict == :misses { not enough_on_time(seconds, standard) }

  // Its percentiles are those of all the trips, and they never cross.
  claim if result is some(finding) {
    is_percentile(finding.estimate.value, seconds, standard.percent)
      and finding.times.size == standard.percents().size
      and every i, percent in standard.percents() {
        is_percentile(finding.times[i], seconds, percent)
      }
  }

  claim if result is some(finding) { is_ascending(finding.times) }

  if seconds.size < standard.fewest_incidents() { return none }
  estimate = standard.resampling.percentile(seconds, standard.percent)
  Finding {
    times: percentiles.several(seconds, standard.percents()),
    estimate,
    verdict: verdict(estimate, counts, standard),
  }
}

// This reads the incidents for itself, so that a slip in `trips_of` can't hide.
spec fn trips_in(name: Str, incidents: [Incident]) -> [Trip] {
  incidents
    .filter(incident => incident.district == name)
    .filter_map(incident => if incident.outcome is :trip(trip) { trip } else { none })
}

// Returns the districts in order of name. Those in `others` are listed even with no incident.
pub fn judge_all(incidents: [Incident], others: Set<Text>, standard: Standard) -> List<District> {
  // Each district is listed exactly once.
  claim every incident in incidents {
    any district in result { district.name == incident.district }
  }

  claim every name in others {
    any district in result { district.name == name }
  }

  claim every district in result { district.incident_count > 0 or others.has(district.name) }
  claim every j in 0..result.size {
    every i in 0..j { result[i].name < result[j].name }
  }

  // It's judged on every one of its own trips, however quick or slow, and on no others.
  claim every district in result {
    district.incident_count == incidents.count(incident => incident.district == district.name)
      and district.trips == trips_in(district.name, incidents)
      and district.finding == judge(
        district.trips.map(trip => trip.seconds),
        tally(incidents.filter(incident => incident.district == district.name), standard.seconds),
        standard,
      )
  }

  var districts = List<District>()
  for name, own in by_district(incidents, others) {
    trips = trips_of(own)
    finding = judge(trips.map(trip => trip.seconds), tally(own, standard.seconds), standard)
    districts.push(District { name, incident_count: own.size, trips, finding })
  }

  prove every j in 0..districts.size {
    every i in 0..j { districts[i].name != districts[j].name }
  }

  districts.sort_by(district => district.name[..])
  districts
}

fn by_district(incidents: [Incident], others: Set<Text>) -> Map<Text, List<Incident>> {
  claim every incident in incidents { result.has(incident.district) }
  claim every name in others { result.has(name) }
  claim every name, own in result {
    own == incidents.filter(incident => incident.district == name)
      and (own.size > 0 or others.has(name))
  }

  var by_name = incidents.group_by(incident => incident.district)
  for name in others {
    if not by_name.has(name) { by_name[name] = [] }
  }

  by_name
}

spec fn reached(name: Str, incidents: [Incident]) -> Int {
  incidents.count(incident => incident.district == name and incident.outcome is :trip(_))
}

spec fn reached_late(name: Str, incidents: [Incident], target: Int) -> Int {
  incidents.count(incident => {
    incident.district == name and incident.outcome is :trip(trip) and trip.seconds > target
  })
}

spec fn is_slow(name: Str, incidents: [Incident], standard: Standard) -> Bool {
  reached_late(name, incidents, standard.seconds) * 100
    > (100 - standard.percent) * reached(name, incidents)
}

spec fn is_fair(district: District, incidents: [Incident], standard: Standard) -> Bool {
  finding = district.finding else return true
  reached(district.name, incidents) >= standard.min_incidents
    and finding.verdict
      != if is_slow(district.name, incidents, standard) { :meets } else { :misses }
}

// Counted straight from the incidents, a small district is never judged, a slow one is never
// passed, and a quick one is never failed.
pub proof fn every_verdict_is_fair(incidents: [Incident], others: Set<Text>, standard: Standard) {
  claim every district in judge_all(incidents, others, standard) {
    is_fair(district, incidents, standard)
  } by {
    counts_agree(district.name, incidents, standard.seconds)
  }
}

proof fn counts_agree(name: Str, incidents: [Incident], target: Int) {
  spec seconds = trips_in(name, incidents).map(trip => trip.seconds)
  claim seconds.size == reached(name, incidents)
  claim seconds.count(time => time <= target)
    == reached(name, incidents) - reached_late(name, incidents, target)
}

// This says for itself which incidents are in doubt, so that a slip in `is_in_doubt` can't hide.
spec fn is_doubtful(incident: Incident, target: Int) -> Bool {
  incident.outcome == :gap(:bad_row)
    or (incident.lacks_seconds
      and incident.outcome is :trip(trip)
      and target - 60 < trip.seconds < target + 60)
}

// An incident in doubt may really have had any trip, or none. Any other that lacks seconds may have
// taken up to 59 more or fewer. The rest were as the logs say.
spec fn may_be_truth(truth: [Incident], logged: [Incident], target: Int) -> Bool {
  truth.size == logged.size and every i, incident in logged {
    truth[i].district == incident.district
      and (truth[i].outcome == incident.outcome
        or is_doubtful(incident, target)
        or (incident.lacks_seconds
          and incident.outcome is :trip(shown)
          and truth[i].outcome is :trip(real)
          and -60 < real.seconds - shown.seconds < 60))
  }
}

// Whatever really became of its incidents in doubt, a slow district is never passed, and a quick
// one is never failed.
pub proof fn doubt_never_turns_a_verdict(
  logged: [Incident],
  truth: [Incident],
  others: Set<Text>,
  standard: Standard,
) {
  require may_be_truth(truth, logged, standard.seconds)
  claim every district in judge_all(logged, others, standard) {
    district.finding?.verdict
      != if is_slow(district.name, truth, standard) { :meets } else { :misses }
  } by {
    truth_is_bounded(district.name, logged, truth, standard.seconds)
  }
}

proof fn truth_is_bounded(name: Str, logged: [Incident], truth: [Incident], target: Positive) {
  require may_be_truth(truth, logged, target)

  spec counts = tally(logged.filter(incident => incident.district == name), target)
  spec late = reached_late(name, truth, target)
  claim counts.late <= late <= counts.late + counts.in_doubt
  claim counts.on_time <= reached(name, truth) - late <= counts.on_time + counts.in_doubt
}

// The order of a district's trips can't change its verdict, or any of its figures.
pub proof fn order_is_ignored(a: [Int], b: [Int], counts: Tally, standard: Standard) {
  require is_permutation(a, b)
  claim judge(a, counts, standard) == judge(b, counts, standard)

  prove identical(a.sorted(), b.sorted())
}
