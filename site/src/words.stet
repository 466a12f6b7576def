// What the page says about a ride.
import ./ride { Ending }

pub fn ending_of(ending: Ending) -> Text {
  match ending {
    :struck(:eye) => "Seen!"
    :struck(solid) => "Missed. You hit {solid.label}."
    :trapped => "Trapped! You came in too shallow to get out, {ride.most_reflections} times over."
  }
}
