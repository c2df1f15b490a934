// An incident is in doubt if the logs don't settle whether it was reached in time.
import ./incidents { Incident }
import ./standards { Positive }

// A district's incidents that are certainly on time, certainly late, or could be either.
pub data Tally { on_time: Size, late: Size, in_doubt: Size }

fn is_in_doubt(incident: Incident, target: Positive) -> Bool {
  match incident.outcome {
    :trip(trip) => incident.lacks_seconds and (trip.seconds - target).abs() < 60
    :gap(gap) => gap == :bad_row
  }
}

fn certain_seconds(incident: Incident, target: Positive) -> Int? {
  :trip(trip) = incident.outcome else return none
  if is_in_doubt(incident, target) { none } else { trip.seconds }
}

pub fn tally(incidents: [Incident], target: Positive) -> Tally {
  claim result.in_doubt == incidents.count(incident => is_doubtful(incident, target))

  Tally {
    on_time: incidents.count(it => certain_seconds(it, target) is some(time) and time <= target),
    late: incidents.count(it => certain_seconds(it, target) is some(time) and time > target),
    in_doubt: incidents.count(it => is_in_doubt(it, target)),
  }
}

// This says for itself which incidents are in doubt, so that a slip in `is_in_doubt` can't hide.
pub spec fn is_doubtful(incident: Incident, target: Int) -> Bool {
  incident.outcome == :gap(:bad_row)
    or (incident.lacks_seconds
      and incident.outcome is :trip(trip)
      and target - 60 < trip.seconds < target + 60)
}

// An incident in doubt may really have had any trip, or none. Any other that lacks seconds may have
// taken up to 59 more or fewer. The rest were as the logs say.
pub spec fn may_be_truth(truth: [Incident], logged: [Incident], target: Int) -> Bool {
  truth.size == logged.size and every i, incident in logged {
    truth[i].district == incident.district
      and (truth[i].outcome == incident.outcome
        or is_doubtful(incident, target)
        or (incident.lacks_seconds
          and incident.outcome is :trip(shown)
          and truth[i].outcome is :trip(real)
          and -60 < real.seconds - shown.seconds < 60))
  }
}
