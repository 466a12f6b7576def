// Where a glint will go next if it isn't steered.
import ./logbook { Meeting }
import ./ride { Ride, Waypoint }
import ./scene { Scene }

// The player is shown this many seconds of the way ahead, and has to judge the rest.
const foresight = 1.7

// `trail` starts where the glint is now.
pub data Forecast { trail: List<Waypoint>, next_meeting: Meeting? }

// It rides on in a copy, so the reflections so far count toward being trapped.
pub fn of(ride: Ride, scene: Scene) -> Forecast {
  var scout = copy ride
  scout.advance(scene, foresight, 0.0)
  flown = ride.trail()
  now = flown.size - 1
  Forecast {
    trail: flown[now..] + scout.trail()[now..],
    next_meeting: scout.log.meetings.get(ride.log.meetings.size),
  }
}
