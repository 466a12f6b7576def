// What the page says about a ride.
import ./illusion { Illusion }
import ./ride { Ending }

pub fn ending_of(ending: Ending) -> Text {
  match ending {
    :struck(:eye) => "Seen!"
    :struck(solid) => "Missed. You hit {solid.label}."
    :trapped => "Trapped! You came in too shallow to get out, {ride.most_reflections} times over."
  }
}

pub fn illusion_of(illusion: Illusion) -> Text {
  whereabouts: Text = match illusion.whereabouts {
    :on(solid) => "on {solid.label}"
    :within(:air) => "in mid-air"
    :within(material) => "in the {material.name}"
  }

  "The straw seems to be {whereabouts}, {illusion.centimeters_off.to_fixed(1)} cm from where it is."
}
