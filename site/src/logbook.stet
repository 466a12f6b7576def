// The record of every boundary that a glint meets. The replay is drawn from it.
import ./optics { Material, Outcome, Sine, decide }
import ./snell
import ./vector { Vector }

// Where and when a glint comes to a boundary. `normal` faces the side that it comes from.
pub data Approach { seconds: F64, place: Vector, heading: Vector, normal: Vector }

pub type Meeting {
  pub readonly approach: Approach,
  pub readonly from: Material,
  pub readonly into: Material,
  pub readonly sine: Sine,
  pub readonly outcome: Outcome,
}
  // No meeting can be made whose outcome came from anything but its angle and its materials.
  claim identical(@outcome, decide(@from, @into, @sine))
  claim @from != @into
  claim identical(@sine, optics.sine_between(@approach.heading, @approach.normal))

pub fn Meeting.is_reflection(self) -> Bool { @outcome is :reflects }

pub fn Meeting.material_after(self) -> Material {
  claim result == if @from.index * @sine > @into.index { @from } else { @into }

  if @is_reflection() { @from } else { @into }
}

pub fn Meeting.heading_after(self) -> Vector {
  // The glint leaves as in a mirror, or else gets through on the heading that Snell's law gives.
  spec heading = @approach.heading
  spec normal = @approach.normal
  claim if snell.is_unit(heading) and snell.is_unit(normal) {
    match @outcome {
      :reflects => snell.is_mirrored(heading, normal, result)
      :bends(_) => snell.is_refracted(@from, @into, heading, normal, result)
    }
  } by {
    snell.holds(@from, @into, heading, normal)
  }

  @outcome.deflect(@approach.heading, @approach.normal)
}

// Both angles are in degrees from the normal.
pub fn Meeting.angle_in(self) -> F64 { optics.degrees_of(@sine) }

pub fn Meeting.angle_out(self) -> F64 {
  if @outcome is :bends(sine) { optics.degrees_of(sine) } else { @angle_in() }
}

// This is also the only record of what the glint is in, so it can't get into another material
// without a meeting being listed.
pub type Logbook { pub readonly source: Material, pub readonly meetings: List<Meeting> }
  // Each meeting starts in the material that the one before it left the glint in. So a crossing
  // can't be dropped from the middle, or listed twice running.
  claim if @meetings.size > 0 { @meetings[0].from == @source }
  claim every i in 1..@meetings.size { @meetings[i].from == @meetings[i - 1].material_after() }
  // They're in the order that they happened.
  claim every i in 1..@meetings.size {
    @meetings[i - 1].approach.seconds <= @meetings[i].approach.seconds
  }

pub fn Logbook.new(source: Material) -> Logbook {
  claim result.meetings.is_empty() and result.material() == source
  claim result.reflections_since_air() == 0

  Logbook { source, meetings: [] }
}

pub fn Logbook.material(self) -> Material {
  if @meetings.last() is some(meeting) { meeting.material_after() } else { @source }
}

// The log as it stood when it had this many meetings.
pub fn Logbook.up_to(self, count: Size) -> Logbook {
  require count <= @meetings.size
  claim result.source == @source and identical(result.meetings, @meetings[..count])
  claim if count == @meetings.size { result.reflections_since_air() == @reflections_since_air() }

  Logbook { source: @source, meetings: @meetings[..count] }
}

// The log as it stood at that moment.
pub fn Logbook.until(self, seconds: F64) -> Logbook {
  @up_to(@meetings.find_where(meeting => meeting.approach.seconds > seconds) else @meetings.size)
}

// Whether everything that's listed had happened by then.
pub spec fn Logbook.ends_by(self, seconds: F64) -> Bool {
  if @meetings.last() is some(meeting) { meeting.approach.seconds <= seconds } else { true }
}

// Decides what happens at a boundary, and adds that to the end of the list.
pub fn Logbook.record(edit self, approach: Approach, into: Material) -> Meeting {
  require into != @material()
  proved require @ends_by(approach.seconds)
  claim identical(@meetings, old @meetings + [result])
  claim result.from == old @material() and result.into == into
  claim identical(result.approach, approach)
  claim result.sine == optics.sine_between(approach.heading, approach.normal)

  // Each reflection counts toward being trapped, and only the air starts that count again.
  claim @reflections_since_air()
    == if @material() == :air {
      0
    } else {
      old @reflections_since_air() + if result.outcome is :reflects { 1 } else { 0 }
    }

  from = @material()
  sine = optics.sine_between(approach.heading, approach.normal)
  meeting = Meeting { approach, from, into, sine, outcome: decide(from, into, sine) }
  @meetings.push(meeting)
  meeting
}

pub fn Logbook.reflections(self) -> Size { @meetings.count(meeting => meeting.is_reflection()) }

// How often the glint has been turned back since it was last in the air.
pub fn Logbook.reflections_since_air(self) -> Size {
  if @material() == :air { return 0 }
  entry = @meetings.find_last_where(meeting => meeting.from == :air) else 0
  @meetings[entry..].count(meeting => meeting.is_reflection())
}

pub fn Logbook.entries_into(self, material: Material) -> Size {
  @meetings.count(meeting => not meeting.is_reflection() and meeting.into == material)
}
