// Judges each district against the target, from its own trips.
import ./logs { Incident }
import ./percentiles { is_ascending }
import ./standards { Standard }
import ./trips { Trip }
import ./uncertainty { Estimate }

pub table Verdict | words: Str {
  meets           | "meets"
  misses          | "misses"
  too_close       | "too close to call"
}

pub data Finding {
  times: List<Int>,    // in seconds, for each of the standard's percentiles
  estimate: Estimate,  // of the target's percentile
  verdict: Verdict,
}

pub data District { name: Text, incident_count: Int, trips: List<Trip>, finding: Finding? }

fn verdict(estimate: Estimate, target: Int) -> Verdict {
  if estimate.high <= target {
    :meets
  } else if estimate.low > target {
    :misses
  } else {
    :too_close
  }
}

spec fn enough_on_time(seconds: [Int], standard: Standard) -> Bool {
  seconds.count(time => time <= standard.seconds) * 100 >= standard.percent * seconds.size
}

fn judge(seconds: [Int], standard: Standard) -> Finding? {
  // A district gets a verdict exactly when it has enough incidents.
  claim (result is none) == (seconds.size < standard.fewest_incidents())

  // It meets or misses the target exactly when its whole interval is on that side.
  claim if result is some(finding) {
    (finding.verdict == :meets) == (finding.estimate.high <= standard.seconds)
      and (finding.verdict == :misses) == (finding.estimate.low > standard.seconds)
  }

  // Whatever the resamples say, a verdict never goes against a count of the trips.
  claim if result?.verdict == :meets { enough_on_time(seconds, standard) }
  claim if result?.verdict == :misses { not enough_on_time(seconds, standard) }

  // Its percentiles never cross.
  claim if result is some(finding) { is_ascending(finding.times) }

  if seconds.size < standard.fewest_incidents() { return none }
  estimate = standard.resampling.percentile(seconds, standard.percent)
  Finding {
    times: percentiles.several(seconds, standard.percents()),
    estimate,
    verdict: verdict(estimate, standard.seconds),
  }
}

// Returns the districts in order of name.
pub fn judge_all(incidents: [Incident], standard: Standard) -> List<District> {
  var districts = List<District>()
  for name, own in incidents.group_by(incident => incident.district) {
    trips = logs.trips_of(own)
    finding = judge(trips.map(trip => trip.seconds), standard)
    districts.push(District { name, incident_count: own.size, trips, finding })
  }

  districts.sort_by(district => district.name[..])
  districts
}
