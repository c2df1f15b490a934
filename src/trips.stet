// Picks the one trip, if any, that an incident contributes.

// Moments are less than 40,000 years apart, so this leaves no trip out.
pub const longest_seconds = 1_300_000_000_000

pub type Seconds = Int where 0 <= it <= longest_seconds

// In thousandths of the log's unit. No two places on Earth are much over 20,000 km apart.
pub type Distance = Int where 0 <= it <= 20_000_000

// In whole units. A distance over this is taken to be a placeholder.
pub type MaxDistance = Int where 1 <= it <= 20_000

pub type Hour = Int where 0 <= it <= 23

pub data Departure { at: Moment, hour: Hour }  // The hour is by the local clock.

// A log may say when an engine was canceled, or only that it was.
pub type Cancellation = not_canceled | on_the_way | at(Moment)

// A row's times, if it went en route at `left`.
pub data Reading { left: Moment, arrived: Moment?, cancellation: Cancellation }

// One engine's response to one incident, as the log has it. If its arrival is bad, `arrived` is
// the soonest that it could have been, which is when it went en route.
pub data Run {
  unit: Text,
  departure: Departure?,
  arrived: Moment?,
  cancellation: Cancellation,
  distance: Distance?,
  leeway: Duration = 0s,           // how much later it all may have been, in the hour that repeats
  other_reading: Reading? = none,  // if it could have gone en route in the other of those hours
  has_bad_start: Bool = false,     // if this row's en route time can't be read
  has_bad_arrival: Bool = false,   // if this row's arrival can't be read
  may_be_canceled: Bool = false,   // if a bad cell, on this row or another, may hide a cancellation
}

// Such a run gives no trip, but may still have come first.
pub fn Run.rests_on_bad_cell(self) -> Bool {
  // Other claims call this too, so they wouldn't notice a slip in it.
  claim result == (@has_bad_start or @has_bad_arrival or @may_be_canceled)

  @has_bad_start or @has_bad_arrival or @may_be_canceled
}

pub data Trip { unit: Text, seconds: Seconds, hour: Hour, distance: Distance? }

pub fn Trip.is_beyond(self, limit: MaxDistance) -> Bool {
  @distance is some(distance) and distance > limit * 1000
}

// Why an incident has no trip.
pub table Gap | reason: Str {
  canceled    | "every engine was canceled"
  no_arrival  | "no engine arrived"
  untimed     | "the first engine has no usable en route time"
  bad_row     | "a row couldn't be read"
}

pub type Outcome = trip(Trip) | gap(Gap)

// A cancellation that comes after the arrival only sends the crew home.
pub fn Cancellation.stops(self, arrival: Moment?) -> Bool {
  match self {
    :not_canceled => false
    :on_the_way => true
    :at(canceled) => not (arrival is some(arrived) and arrived < canceled)
  }
}

fn Run.is_canceled(self) -> Bool { @cancellation.stops(@arrived) }

fn Run.arrival(self) -> Moment? {
  if @is_canceled() { none } else { @arrived }
}

// Rounding up keeps a trip that's a fraction of a second late from counting as on time.
fn Run.trip(self) -> Trip? {
  departure = try @departure
  arrived = try @arrived
  if arrived < departure.at or @rests_on_bad_cell() { return none }
  seconds = (arrived - departure.at).micros().ceil_div(1_000_000)
  Trip { unit: @unit, seconds, hour: departure.hour, distance: @distance }
}

// Chooses between engines that arrive together, without regard to the order of their rows. The
// slower trip wins, so that a tie never flatters a district.
fn Trip.precedence(self) -> (Int, Int, Int, Str) { (@seconds, @distance else -1, @hour, @unit) }

spec fn got_there(run: Run, moment: Moment) -> Bool {
  run.arrived == moment
    and run.cancellation is not :on_the_way
    and not (run.cancellation is :at(canceled) and canceled <= moment)
}

pub spec fn was_called_off(run: Run) -> Bool {
  run.cancellation is not :not_canceled
    and not (run.arrived is some(moment) and got_there(run, moment))
}

spec fn came_first(run: Run, runs: [Run]) -> Bool {
  run.arrived is some(moment) and got_there(run, moment) and every other in runs {
    if other.arrived is some(earlier) and earlier < moment { not got_there(other, earlier) }
  }
}

// Nothing says how soon this engine arrived, so no other is known to have come before it.
fn Run.may_be_ahead_of_all(self) -> Bool {
  @has_bad_arrival and @departure is none and @cancellation != :on_the_way
}

// Had its rows been readable, this engine might have arrived then and been the slower of a tie.
fn Run.may_displace(self, trip: Trip, moment: Moment) -> Bool {
  @rests_on_bad_cell()
    and @arrival() == moment
    and (@has_bad_start
      or (@departure is some(left) and (moment - left.at).micros() > trip.seconds * 1_000_000))
}

pub spec fn made(run: Run, trip: Trip) -> Bool {
  not run.rests_on_bad_cell()
    and run.departure is some(departure)
    and run.arrived is some(arrived)
    and 0 <= trip.seconds * 1_000_000 - (arrived - departure.at).micros() < 1_000_000
    and trip.unit == run.unit
    and trip.hour == departure.hour
    and trip.distance == run.distance
}

// A bad en route time may have been any time. A blank one gives no trip to compare.
spec fn may_exceed(run: Run, seconds: Int) -> Bool {
  run.has_bad_start
    or (run.departure is some(departure)
      and run.arrived is some(arrived)
      and (arrived - departure.at).micros() > seconds * 1_000_000)
}

// If the first engine can't be timed, the second doesn't stand in for it.
pub fn first_engine(runs: [Run]) -> Outcome {
  // A trip is that of an engine that arrived first and wasn't canceled on the way.
  claim if result is :trip(trip) {
    any run in runs { came_first(run, runs) and made(run, trip) }
  }

  // No engine whose arrival is bad could have come before it, unless it was called off.
  claim if result is :trip(_) {
    every run in runs {
      if run.has_bad_arrival and run.departure is none { run.cancellation == :on_the_way }
    }
  }

  // No engine that came first took longer, whatever a bad cell hid.
  claim if result is :trip(trip) {
    every run in runs {
      if came_first(run, runs) { not may_exceed(run, trip.seconds) }
    }
  }

  // However long the first engine took, its incident has a trip that's at least that long, unless
  // a bad row may have come sooner, or have tied with it and taken longer.
  claim every run in runs {
    if came_first(run, runs)
        and not run.rests_on_bad_cell()
        and not runs.any(other => other.may_be_ahead_of_all())
        and run.departure is some(departure)
        and run.arrived is some(arrived)
        and departure.at <= arrived
        and not runs.any(other => {
          other.rests_on_bad_cell()
            and got_there(other, arrived)
            and may_exceed(other, (arrived - departure.at).micros().ceil_div(1_000_000))
        }) {
      result is :trip(trip) and trip.seconds * 1_000_000 >= (arrived - departure.at).micros()
    }
  }

  // An incident with no trip is given the true reason.
  spec is_sound = runs.all(run => not run.rests_on_bad_cell())
  claim (result == :gap(:bad_row)) == (result is :gap(_) and not is_sound)
  claim (result == :gap(:canceled)) == (is_sound and runs.all(run => was_called_off(run)))
  claim (result is :gap(:canceled | :no_arrival))
    == (is_sound
      and every run in runs { not (run.arrived is some(moment) and got_there(run, moment)) })

  if runs.any(run => run.may_be_ahead_of_all()) { return :gap(:bad_row) }
  earliest = earliest_arrival(runs)
  if earliest is some(moment) and trip_ending_at(moment, runs) is some(trip) {
    if not runs.any(run => run.may_displace(trip, moment)) { return :trip(trip) }
  }

  if runs.any(run => run.rests_on_bad_cell()) { return :gap(:bad_row) }
  if runs.all(run => run.is_canceled()) { return :gap(:canceled) }
  :gap(if earliest is none { :no_arrival } else { :untimed })
}

fn earliest_arrival(runs: [Run]) -> Moment? {
  claim if result is some(earliest) {
    any run in runs { got_there(run, earliest) }
  }

  claim every run in runs {
    if run.arrived is some(moment) and got_there(run, moment) {
      result is some(earliest) and earliest <= moment
    }
  }

  runs.filter_map(run => run.arrival()).min()
}

fn trip_ending_at(moment: Moment, runs: [Run]) -> Trip? {
  claim if result is some(trip) {
    any run in runs { got_there(run, moment) and made(run, trip) }
  }

  claim every run in runs {
    if got_there(run, moment)
        and not run.rests_on_bad_cell()
        and run.departure is some(departure)
        and departure.at <= moment {
      result is some(trip) and trip.seconds * 1_000_000 >= (moment - departure.at).micros()
    }
  }

  tied = runs.filter_map(run => if run.arrival() == moment { run.trip() } else { none })
  tied.max_by(trip => trip.precedence())
}

// Neither the order of an incident's rows nor a repeated row can change its outcome.
pub proof fn order_is_ignored(a: [Run], b: [Run]) {
  require every run in a { b.has(run) }
  require every run in b { a.has(run) }
  claim first_engine(a) == first_engine(b)

  prove earliest_arrival(a) == earliest_arrival(b)
  prove if earliest_arrival(a) is some(moment) {
    trip_ending_at(moment, a) == trip_ending_at(moment, b)
  }
}
