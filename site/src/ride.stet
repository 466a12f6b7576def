// One glint's journey from the straw, a moment at a time.
import ./logbook { Approach, Logbook }
import ./optics { Material }
import ./rounding {
  arrives_in_time, is_along, is_in_range, is_in_room, reaches_as_far, runs_out_of_time,
}
import ./scene { Scene, Solid, clearance }
import ./shape { Hit, Ray }
import ./vector { Vector }

// Steering is feeble: at most this many degrees a second.
pub const turn_rate = 3.0

// A glint that reflects this often without getting out into the air is trapped.
pub const most_reflections = 10

// -1 is hard to the glint's left, and 1 is hard to its right.
pub type Steering = F64 where -1.0 <= it <= 1.0

pub type Ending = struck(Solid) | trapped

// The glint goes straight from one waypoint to the next, through `material`.
pub data Waypoint { seconds: F64, place: Vector, material: Material }

// How a ride stood as it left a waypoint. `is_turn` says that it was steered there.
type Mark {
  waypoint: Waypoint,
  heading: Vector,
  degrees_steered: F64 = 0.0,
  steered_until: F64 = 0.0,
  is_turn: Bool = false,
}
  claim not (@degrees_steered < 0.0)

pub type Ride {
  pub readonly launch: Ray,
  pub readonly ray: Ray,
  pub readonly log: Logbook,
  pub readonly seconds: F64 = 0.0,
  pub readonly degrees_steered: F64 = 0.0,
  pub readonly ending: Ending? = none,
  // The end of the latest frame that turned. That's only still to come in a ride that was taken up.
  steered_until: F64 = 0.0,
  marks: List<Mark>,
}
  // Nothing is listed before it has happened.
  claim @seconds >= 0.0 and @log.ends_by(@seconds)
  // The tenth reflection without reaching the air traps it, and nothing else does.
  claim (@ending is some(:trapped)) == (@log.reflections_since_air() >= 10)
  claim @log.reflections_since_air() <= 10
  // It wasn't trapped at any earlier moment, so it can be taken up at any.
  claim was_never_trapped(@log)
  claim if @ending is some(:trapped) { @log.meetings.last()?.approach.seconds == @seconds }
  // Its marks are in the order that they were made.
  claim are_in_order(@marks)
  // The latest has been made by now, and has the heading and the steering that the glint has now.
  claim @marks.last() is some(mark)
    and mark.waypoint.seconds <= @seconds
    and identical(mark.heading, @ray.heading)
    and identical(mark.degrees_steered, @degrees_steered)
  // A mark counts some steering just when there's a turn on the way to it.
  claim count_their_turns(@marks)

spec fn was_never_trapped(log: Logbook) -> Bool {
  opaque

  every count in 0..log.meetings.size { log.up_to(count).reflections_since_air() < 10 }
}

spec fn are_in_order(marks: [Mark]) -> Bool {
  opaque

  every i, mark in marks {
    every earlier in 0..i { marks[earlier].waypoint.seconds <= mark.waypoint.seconds }
  }
}

spec fn count_their_turns(marks: [Mark]) -> Bool {
  opaque

  every i, mark in marks { (mark.degrees_steered != 0.0) == has_turn(marks[..i + 1]) }
}

spec fn has_turn(marks: [Mark]) -> Bool { marks.any(mark => mark.is_turn) }

// Whether there's any steering in the way from the straw to where the glint is.
pub spec fn Ride.is_steered(self) -> Bool { has_turn(@marks) }

pub fn Ride.new(scene: Scene, launch: Ray) -> Ride {
  // It sets off as it's aimed, in whatever is there, with nothing listed, timed or steered yet.
  claim identical(result.ray, launch) and result.log.material() == scene.material_at(launch.origin)
  claim result.log.meetings.is_empty() and result.ending is none
  claim result.seconds == 0.0 and result.degrees_steered == 0.0 and result.steered_until == 0.0

  log = Logbook(scene.material_at(launch.origin))
  waypoint = Waypoint { seconds: 0.0, place: launch.origin, material: log.material() }
  Ride { launch, ray: launch, log, marks: [Mark { waypoint, heading: launch.heading }] }
}

pub fn Ride.is_seen(self) -> Bool { @ending is some(:struck(:eye)) }

// Every place where the glint has turned, from the straw to where it is now.
pub fn Ride.trail(self) -> List<Waypoint> { @marks.map(mark => mark.waypoint) + [@here()] }

// The ride as it was at an earlier moment, ready to go on from there.
pub fn Ride.taken_up_at(self, seconds: F64) -> Ride {
  require 0.0 <= seconds < @seconds

  // It's the same launch, under way at that very time, with just the boundaries met by then.
  claim identical(result.launch, @launch) and result.seconds == seconds and result.ending is none
  claim result.log.source == @log.source and extends(@log, result.log)
  claim every i, meeting in @log.meetings {
    (i < result.log.meetings.size) == (meeting.approach.seconds <= seconds)
  }

  // Its way is the first part of the old one, so it heads as it did and has steered as much.
  claim result.marks.size <= @marks.size and identical(result.marks, @marks[..result.marks.size])
  claim every mark in result.marks { mark.waypoint.seconds <= seconds }
  claim every mark in @marks[result.marks.size..] { not (mark.waypoint.seconds < seconds) }

  // No steering is washed out by going back, and none from later on is held against the player.
  claim if @marks.any(mark => mark.is_turn and mark.waypoint.seconds < seconds) {
    result.degrees_steered != 0.0
  }

  claim if not @marks.any(mark => mark.is_turn and mark.waypoint.seconds <= seconds) {
    result.degrees_steered == 0.0
  }

  last = @marks.find_last_where(mark => mark.is_made_by(seconds)) else panic("it has no launch")
  mark = @marks[last]
  (from, to) = (mark.waypoint, @trail()[last + 1])

  // The next waypoint may be just beyond a surface, and rounding mustn't put the glint past that.
  furthest = max(from.place.distance_to(to.place) - 2.0 * clearance, 0.0)
  flown = min((seconds - from.seconds) * from.material.speed(), furthest)
  Ride {
    launch: @launch,
    ray: Ray { origin: from.place + mark.heading * flown, heading: mark.heading },
    log: @log.until(seconds),
    seconds,
    degrees_steered: mark.degrees_steered,
    steered_until: mark.steered_until,
    marks: @marks[..last + 1],
  }
}

// A boundary has been met at its own moment, but a turn is for the time that comes after it.
fn Mark.is_made_by(self, seconds: F64) -> Bool {
  if @is_turn { @waypoint.seconds < seconds } else { @waypoint.seconds <= seconds }
}

pub fn Ride.advance(edit self, scene: Scene, seconds: F64, steering: Steering) {
  require seconds >= 0.0

  // What has been listed stays as it is, and new meetings only come after it.
  claim extends(@log, old @log)
  claim if old @ending is not none { identical(self, old self) }

  // The ride takes the time that it's given and no more, unless it ends sooner.
  spec is_timed = old @ending is none and is_in_range(old @seconds, old @seconds + seconds)
  claim if is_timed {
    @seconds <= old @seconds + seconds + 1e-7
      and (@ending is not none or @seconds >= old @seconds + seconds)
  }

  // A frame uses up no more than its own time for steering, so the next has all of its own.
  claim if is_timed and @ending is none and old @steered_until <= old @seconds {
    @steered_until <= @seconds
  }

  // With nothing in its way, the glint covers just what its material's speed allows in that time.
  spec degrees = steering * 3.0 * old @time_to_steer(seconds)
  spec course = steered(old @ray, degrees)
  spec reach = seconds * old @log.material().speed()
  spec is_clear =
    is_timed and is_in_room(course) and scene.next_surface(course).hit.distance > reach + 1e-5
  claim if is_clear { is_along(course, reach, @ray.origin) }

  // Between boundaries only steering turns it, by at most 3° a second, and all of that is counted.
  claim if old @ending is none {
    (@log.meetings.size > old @log.meetings.size or identical(@ray.heading, course.heading))
      and identical(
        @degrees_steered,
        if degrees == 0.0 { old @degrees_steered } else { old @degrees_steered + degrees.abs() },
      )
  }

  if @ending is not none { return }
  until = @seconds + seconds
  @steer(steering * turn_rate * @time_to_steer(seconds), until)
  proof reaches_as_far(@ray, @seconds, seconds, @log.material().speed())
  while @ending is none and @seconds < until {
    // Each flight only adds to the log.
    invariant extends(@log, old @log)
    invariant if is_timed { @seconds <= until + 1e-7 }

    // A clear way takes one flight, so the glint has either not set off or has got there.
    invariant if is_clear {
      @ending is none
        and if @seconds < until {
          identical(@ray, course)
            and identical(@log, old @log)
            and identical(@seconds, old @seconds)
        } else {
          is_along(course, reach, @ray.origin)
        }
    }

    @fly(scene, until)
  }
}

// How much of the next frame is left for steering, after any that an earlier turn has used.
fn Ride.time_to_steer(self, seconds: F64) -> F64 {
  claim if @steered_until <= @seconds { identical(result, seconds) }
  claim if is_in_range(0.0, seconds) { 0.0 <= result <= seconds }

  if @steered_until > @seconds { max(seconds - (@steered_until - @seconds), 0.0) } else { seconds }
}

spec fn extends(later: Logbook, earlier: Logbook) -> Bool {
  later.meetings.size >= earlier.meetings.size
    and every i, meeting in earlier.meetings { identical(later.meetings[i], meeting) }
}

// Exactly one meeting has been added, which is for that hit, and the glint has left it as it says.
spec fn has_met(later: Ride, earlier: Ride, hit: Hit, beyond: Material) -> Bool {
  if later.log.meetings.size != earlier.log.meetings.size + 1 { return false }
  listed = later.log.meetings[earlier.log.meetings.size]
  listed.into == beyond
    and identical(listed.approach.seconds, later.seconds)
    and identical(listed.approach.place, earlier.ray.point_at(hit.distance))
    and identical(listed.approach.heading, earlier.ray.heading)
    and identical(listed.approach.normal, hit.normal)
    and identical(later.ray.heading, listed.heading_after())
    and is_set_down(earlier.ray, hit, later.ray.origin, is_through: listed.outcome is :bends(_))
}

// Whether `place` is just past the surface, or else just short of it.
spec fn is_set_down(ray: Ray, hit: Hit, place: Vector, is_through: Bool) -> Bool {
  if is_through {
    identical(place, ray.point_at(hit.distance + clearance))
  } else {
    identical(place, ray.point_at(max(hit.distance - clearance, 0.0)))
  }
}

// It's from the same launch, and has been steered no more and no less.
spec fn steers_as(later: Ride, earlier: Ride) -> Bool {
  identical(later.launch, earlier.launch)
    and later.log.source == earlier.log.source
    and identical(later.degrees_steered, earlier.degrees_steered)
    and identical(later.steered_until, earlier.steered_until)
}

spec fn steered(ray: Ray, degrees: F64) -> Ray {
  if degrees == 0.0 { ray } else { Ray { ..ray, heading: ray.heading.turned(degrees).unit() } }
}

fn Ride.steer(edit self, degrees: F64, until: F64) {
  claim identical(@ray, steered(old @ray, degrees))
  claim @is_steered() == (old @is_steered() or degrees != 0.0)

  if degrees == 0.0 { return }
  waypoint = @here()
  @ray.heading = @ray.heading.turned(degrees).unit()
  @degrees_steered += degrees.abs()
  @steered_until = until
  @marks.push(Mark {
    waypoint,
    heading: @ray.heading,
    degrees_steered: @degrees_steered,
    steered_until: until,
    is_turn: true,
  })
}

// Flies straight to the next surface, or as far as there's time for.
fn Ride.fly(edit self, scene: Scene, until: F64) {
  proved require @ending is none and @seconds < until
  claim steers_as(self, old self)

  // Whatever stops it, the glint has gone straight on at the speed of the material that it was in.
  claim if is_in_range(old @seconds, until) and is_in_room(old @ray) {
    is_along(old @ray, (@seconds - old @seconds) * old @log.material().speed(), @ray.origin)
  }

  claim if is_in_range(old @seconds, until) { old @seconds <= @seconds <= until + 1e-7 }

  // It doesn't stop short if there's nothing within reach.
  spec reach_before = (until - old @seconds) * old @log.material().speed()
  claim if scene.next_surface(old @ray).hit.distance > reach_before + clearance {
    identical(@seconds, until)
      and @ending is none
      and identical(@ray.origin, old @ray.point_at(reach_before))
  }

  // If there is, it stops there. Something opaque ends the ride, and a change of material is
  // listed, just once.
  spec next = scene.next_surface(old @ray)
  spec is_reached = not (next.hit.distance > reach_before + clearance)
  spec beyond = scene.material_at(old @ray.point_at(next.hit.distance + clearance))
  claim if is_reached and next.solid is none and beyond == old @log.material() {
    is_set_down(old @ray, next.hit, @ray.origin, is_through: true)
  }

  claim if is_reached and next.solid is some(solid) {
    @ending == some(:struck(solid)) and identical(@ray.origin, old @ray.point_at(next.hit.distance))
  } else {
    @ending is not some(:struck(_))
  }

  claim if is_reached and next.solid is none and beyond != old @log.material() {
    has_met(self, old self, next.hit, beyond)
  } else {
    identical(@log, old @log) and identical(@ray.heading, old @ray.heading)
  }

  speed = @log.material().speed()
  reach = (until - @seconds) * speed
  surface = scene.next_surface(@ray)
  if surface.hit.distance > reach + clearance {
    proof runs_out_of_time(@ray, @seconds, until, speed)
    @ray.origin = @ray.point_at(reach)
    @seconds = until
    return
  }

  @seconds += surface.hit.distance / speed
  proof arrives_in_time(@ray, old @seconds, until, speed, surface.hit.distance)
  if surface.solid is some(solid) {
    @ray.origin = @ray.point_at(surface.hit.distance)
    @ending = :struck(solid)
  } else {
    @meet(surface.hit, scene.material_at(@ray.point_at(surface.hit.distance + clearance)))
  }
}

fn Ride.meet(edit self, hit: Hit, beyond: Material) {
  proved require @ending is none

  // A boundary adds exactly one meeting, and the glint leaves it as that meeting says. Where two
  // bodies of one material touch there's no boundary, and the glint goes straight on.
  claim if beyond == old @log.material() {
    identical(@log, old @log)
      and identical(@ray.heading, old @ray.heading)
      and is_set_down(old @ray, hit, @ray.origin, is_through: true)
  } else {
    has_met(self, old self, hit, beyond)
  }

  claim identical(@seconds, old @seconds) and steers_as(self, old self)

  far_side = @ray.point_at(hit.distance + clearance)
  if beyond == @log.material() {
    @ray.origin = far_side
    return
  }

  near_side = @ray.point_at(max(hit.distance - clearance, 0.0))
  place = @ray.point_at(hit.distance)
  approach = Approach { seconds: @seconds, place, heading: @ray.heading, normal: hit.normal }
  meeting = @log.record(approach, beyond)
  @ray = Ray {
    origin: if meeting.is_reflection() { near_side } else { far_side },
    heading: meeting.heading_after(),
  }

  if @log.reflections_since_air() >= most_reflections { @ending = :trapped }
  @marks.push(Mark {
    waypoint: Waypoint { seconds: @seconds, place: @ray.origin, material: @log.material() },
    heading: @ray.heading,
    degrees_steered: @degrees_steered,
    steered_until: @steered_until,
  })
}

fn Ride.here(self) -> Waypoint {
  Waypoint { seconds: @seconds, place: @ray.origin, material: @log.material() }
}
