// The three stars that each table offers, and the ones that a player has earned.
import json { Json }
import ./illusion
import ./levels { Level }
import ./optics { Material }
import ./ride { Ride }
import ./scene { Solid }

pub type Star = seen | special | hands_off

// What a table asks for its second star.
pub type Special =
  | steer(degrees: Int)
  | seem_on(Solid)
  | enter(Material, times: Int)
  | reflect(times: Int)
  | meet(boundaries: Int)

pub table special_of(level: Level) -> Special {
  :tap_water       => :steer(10)
  :round_carafe    => :seem_on(:tabletop)
  :on_the_rocks    => :enter(:ice, 2)
  :grenadine       => :reflect(2)
  :cats_chandelier => :seem_on(:ceiling)
  :soda            => :meet(6)
  :glass_bridge    => :reflect(4)
  :proposal        => :enter(:diamond, 1)
}

pub fn won_by(ride: Ride, level: Level) -> List<Star> {
  claim result.is_empty() == not ride.is_seen()
  claim result.has(:seen) == ride.is_seen()
  claim result.has(:hands_off) == (ride.is_seen() and ride.degrees_steered == 0.0)

  // However many tries a way was pieced together from, one turn anywhere in it loses that star.
  claim if ride.is_steered() { not result.has(:hands_off) }

  if not ride.is_seen() { return [] }
  var won: List<Star> = [:seen]
  if is_special(ride, level) { won.push(:special) }
  if ride.degrees_steered == 0.0 { won.push(:hands_off) }
  won
}

fn is_special(ride: Ride, level: Level) -> Bool {
  match special_of(level) {
    // This rounds as the page does, so that "Steered 10.0°" is always enough.
    :steer(degrees) => ride.degrees_steered.round_to(1) >= F64(degrees)
    :seem_on(solid) => illusion.of(ride, level.layout().scene)?.whereabouts == :on(solid)
    :enter(material, times) => ride.log.entries_into(material) >= times
    :reflect(times) => ride.log.reflections() >= times
    :meet(boundaries) => ride.log.meetings.size >= boundaries
  }
}

pub data Award { level: Level, star: Star }
pub data Progress { awards: List<Award> = [] }
pub Progress is Json

pub fn Progress.has(self, level: Level, star: Star) -> Bool { @awards.has(Award { level, star }) }

pub fn Progress.add(edit self, level: Level, star: Star) {
  // That star is gained, and no other is gained or lost.
  claim every other_level: Level {
    every other_star: Star {
      @has(other_level, other_star)
        == (old @has(other_level, other_star) or (other_level == level and other_star == star))
    }
  }

  if not @has(level, star) { @awards.push(Award { level, star }) }
}

pub fn Progress.total(self) -> Int {
  Level.all.sum(level => Star.all.count(star => @has(level, star)))
}

// This is none once the eye has been reached at every table.
pub fn Progress.first_unfinished(self) -> Level? {
  Level.all.first_where(level => not @has(level, :seen))
}
