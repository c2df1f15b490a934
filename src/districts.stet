// Judges each district against the target, from its own trips.
part fairness

import ./doubt { Tally, may_be_truth, tally }
import ./incidents { Incident, trips_of }
import ./percentiles { is_ascending, is_percentile }
import ./standards { Positive, Standard }
import ./trips { Trip }
import ./uncertainty { Estimate }

pub type Verdict =
  | meets
  | misses
  | too_close
  | in_doubt(Size)  // It would meet or miss, but this many incidents in doubt could turn that.

pub data Finding {
  times: List<Int>,    // in seconds, for each of the standard's percentiles
  estimate: Estimate,  // of the target's percentile
  verdict: Verdict,
}

pub data District { name: Text, incident_count: Int, trips: List<Trip>, finding: Finding? }

fn verdict(estimate: Estimate, counts: Tally, standard: Standard) -> Verdict {
  Tally { on_time, late, in_doubt } = counts
  needed = (standard.percent * (on_time + late + in_doubt)).ceil_div(100)
  if estimate.high <= standard.seconds {
    if on_time >= needed { :meets } else { :in_doubt(in_doubt) }
  } else if estimate.low > standard.seconds {
    if on_time + in_doubt < needed { :misses } else { :in_doubt(in_doubt) }
  } else {
    :too_close
  }
}

spec fn is_enough(on_time: Int, late: Int, standard: Standard) -> Bool {
  on_time * 100 >= standard.percent * (on_time + late)
}

spec fn enough_on_time(seconds: [Int], standard: Standard) -> Bool {
  seconds.count(time => time <= standard.seconds) * 100 >= standard.percent * seconds.size
}

// This reads the incidents for itself, so that a slip in `trips_of` can't hide.
spec fn trips_among(incidents: [Incident]) -> [Trip] {
  incidents.filter_map(incident => if incident.outcome is :trip(trip) { trip } else { none })
}

spec fn seconds_among(incidents: [Incident]) -> [Int] {
  trips_among(incidents).map(trip => trip.seconds)
}

// Judges one district, given its incidents.
fn judge(incidents: [Incident], standard: Standard) -> Finding? {
  spec times = seconds_among(incidents)
  spec counts = tally(incidents, standard.seconds)

  // A district gets a verdict exactly when it has enough incidents.
  claim (result is none) == (times.size < standard.fewest_incidents())

  // It meets or misses the target exactly when its whole interval is on that side, and its share
  // would be too if every incident in doubt went against it.
  claim if result is some(finding) {
    spec (is_quick, is_late) =
      (finding.estimate.high <= standard.seconds, finding.estimate.low > standard.seconds)
    (finding.verdict == :meets)
        == (is_quick and is_enough(counts.on_time, counts.late + counts.in_doubt, standard))
      and (finding.verdict == :misses)
        == (is_late and not is_enough(counts.on_time + counts.in_doubt, counts.late, standard))
      and (finding.verdict == :too_close) == not (is_quick or is_late)
  }

  claim if result?.verdict is some(:in_doubt(count)) { count == counts.in_doubt }

  // Whatever the resamples say, a verdict never goes against a count of the trips.
  claim if result?.verdict == :meets { enough_on_time(times, standard) }
  claim if result?.verdict == :misses { not enough_on_time(times, standard) }

  // Its percentiles are those of all the trips, and they never cross.
  claim if result is some(finding) {
    is_percentile(finding.estimate.value, times, standard.percent)
      and finding.times.size == standard.percents().size
      and every i, percent in standard.percents() {
        is_percentile(finding.times[i], times, percent)
      }
  }

  claim if result is some(finding) { is_ascending(finding.times) }

  seconds = trips_of(incidents).map(trip => trip.seconds)
  prove seconds == times
  proof tally_bounds_trips(incidents, standard.seconds)
  if seconds.size < standard.fewest_incidents() { return none }
  estimate = standard.resampling.percentile(seconds, standard.percent)
  Finding {
    times: percentiles.several(seconds, standard.percents()),
    estimate,
    verdict: verdict(estimate, tally(incidents, standard.seconds), standard),
  }
}

// Any trip that the tally doesn't count as on time or late is in doubt.
proof fn tally_bounds_trips(incidents: [Incident], target: Positive) {
  spec (times, counts) = (seconds_among(incidents), tally(incidents, target))
  spec on_time = times.count(time => time <= target)
  claim counts.on_time <= on_time and counts.late <= times.size - on_time
  claim times.size <= counts.on_time + counts.late + counts.in_doubt
}

spec fn incidents_of(name: Str, incidents: [Incident]) -> [Incident] {
  incidents.filter(incident => incident.district == name)
}

// Returns the districts in order of name. Those in `also_listed` are listed even with no incident.
pub fn judge_all(
  incidents: [Incident],
  also_listed: Set<Text>,
  standard: Standard,
) -> List<District> {
  // Each district is listed exactly once.
  claim every incident in incidents {
    any district in result { district.name == incident.district }
  }

  claim every name in also_listed {
    any district in result { district.name == name }
  }

  claim every district in result {
    district.incident_count > 0 or also_listed.has(district.name)
  }

  claim every j in 0..result.size {
    every i in 0..j { result[i].name < result[j].name }
  }

  // It's judged on every one of its own trips, however quick or slow, and on no others.
  claim every district in result {
    district.incident_count == incidents.count(incident => incident.district == district.name)
      and district.trips == trips_among(incidents_of(district.name, incidents))
      and district.finding == judge(incidents_of(district.name, incidents), standard)
  }

  var districts = List<District>()
  for name, own in by_district(incidents, also_listed) {
    districts.push(District {
      name,
      incident_count: own.size,
      trips: trips_of(own),
      finding: judge(own, standard),
    })
  }

  prove every j in 0..districts.size {
    every i in 0..j { districts[i].name != districts[j].name }
  }

  districts.sort_by(district => district.name[..])
  districts
}

fn by_district(incidents: [Incident], also_listed: Set<Text>) -> Map<Text, List<Incident>> {
  claim every incident in incidents { result.has(incident.district) }
  claim every name in also_listed { result.has(name) }
  claim every name, own in result {
    own == incidents.filter(incident => incident.district == name)
      and (own.size > 0 or also_listed.has(name))
  }

  var by_name = incidents.group_by(incident => incident.district)
  for name in also_listed {
    if not by_name.has(name) { by_name[name] = [] }
  }

  by_name
}
