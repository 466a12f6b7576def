// A ride, read back: its boundaries as rows, and its trail at any moment.
import fields
import ./logbook { Logbook }
import ./optics { Material }
import ./ride { Waypoint }

// Its angles are in degrees from the normal.
pub data Row {
  number: Int,
  seconds: F64,
  from: Material,
  into: Material,
  is_reflection: Bool,
  angle_in: F64,
  angle_out: F64,
}

pub Row is fields.Fields

pub fn rows(log: Logbook) -> List<Row> {
  // Every boundary that was met has one row, in the order that they were met.
  claim result.size == log.meetings.size
  claim every i, meeting in log.meetings {
    result[i].number == i + 1
      and result[i].from == meeting.from
      and result[i].into == meeting.into
      and result[i].is_reflection == (meeting.outcome is :reflects)
      and identical(result[i].seconds, meeting.approach.seconds)
  }

  // Its angles are the one that was decided on and the one that came out. A mirror's are equal.
  claim every i, meeting in log.meetings {
    identical(result[i].angle_in, meeting.sine.asin().to_degrees()) and match meeting.outcome {
      :bends(sine) => identical(result[i].angle_out, sine.asin().to_degrees())
      :reflects => identical(result[i].angle_out, result[i].angle_in)
    }
  }

  // No row is for an earlier moment than the one above it.
  claim every i in 1..result.size { result[i - 1].seconds <= result[i].seconds }

  List.filled_by(log.meetings.size, i => {
    meeting = log.meetings[i]
    Row {
      number: i + 1,
      seconds: meeting.approach.seconds,
      from: meeting.from,
      into: meeting.into,
      is_reflection: meeting.is_reflection(),
      angle_in: meeting.angle_in(),
      angle_out: meeting.angle_out(),
    }
  })
}

// The part of a trail that had been flown by then. Its last waypoint is where the glint was.
pub fn trail_until(trail: [Waypoint], seconds: F64) -> List<Waypoint> {
  require not trail.is_empty()

  passed = max(trail.count(waypoint => waypoint.seconds <= seconds), 1)
  next = trail.get(passed) else return trail
  last = trail[passed - 1]
  share = (seconds - last.seconds) / (next.seconds - last.seconds)
  place = last.place + (next.place - last.place) * share
  trail[..passed] + [Waypoint { seconds, place, material: last.material }]
}
