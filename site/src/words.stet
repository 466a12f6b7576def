// What the page says about a ride.
import ./hints { Advice }
import ./illusion { Illusion, Whereabouts }
import ./levels { Guest, Level }
import ./optics { Material }
import ./ride { Ending }
import ./stars { Star }

pub fn ending_of(ending: Ending) -> Text {
  match ending {
    :struck(:eye) => "Seen!"
    :struck(solid) => "Missed. You hit {solid.label}."
    :trapped => "Trapped! You came in too shallow to get out, {ride.most_reflections} times over."
  }
}

pub fn illusion_of(illusion: Illusion) -> Text {
  whereabouts: Text = match illusion.whereabouts {
    :on(solid) => "on {solid.label}"
    :within(:air) => "in mid-air"
    :within(material) => "in the {material.name}"
  }

  "The straw seems to be {whereabouts}, {illusion.centimeters_off.to_fixed(1)} cm from where it is."
}

pub table remark(guest: Guest, whereabouts: Whereabouts) -> Str {
  :cat | _              => "Mrrrp?!"
  _    | :on(:ceiling)  => "It's on the ceiling!"
  _    | :on(:tabletop) => "Who dropped it?"
  _    | :on(_)         => "It's on the wall!"
  _    | :within(:air)  => "That straw's floating!"
  _    | :within(_)     => "Is that straw broken?"
}

// As a share of the speed in air.
pub fn speed_in(material: Material) -> Text {
  "{(100.0 * material.speed() / Material.air.speed()).to_fixed(0)}%"
}

pub fn advice(given: Advice) -> Text {
  :aim_within(hint) = given else return "No aim gets there unsteered."
  opening = if hint.is_for_special { "For the second star, try" } else { "Try" }
  "{opening} aiming between {hint.from}° and {hint.to}°."
}

pub fn goal(star: Star, level: Level) -> Text {
  match star {
    :seen => "Reach the eye"
    :hands_off => "Get there without steering"
    :special => match stars.special_of(level) {
      :steer(degrees) => "Get there steering {degrees}° or more"
      :seem_on(solid) => "Make the straw seem to be on {solid.label}"
      :enter(material, 1) => "Get there through the {material.name}"
      :enter(material, times) => "Get there entering {material.name} {times} times"
      :reflect(times) => "Get there with {times} or more reflections"
      :meet(boundaries) => "Get there meeting {boundaries} or more boundaries"
    }
  }
}
