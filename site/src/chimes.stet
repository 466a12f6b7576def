// Rings a note at each boundary, so that a ride plays a tune, and another at its end.
import storage
import ./game
import ./optics { Material }
import ./playback
import ./ride { Ending }
import ./speaker { Speaker }

live muted = storage.slot("muted", false)
pub live is_on = not @muted.value

pub fn toggle() { @muted.set(@is_on) }

// The slower the material, the lower the note. They're in hertz, and all from one pentatonic scale.
table pitch_of(material: Material) -> F64 {
  :air     => 880.0
  :ice     => 784.0
  :water   => 659.3
  :syrup   => 587.3
  :glass   => 523.3
  :crystal => 440.0
  :diamond => 329.6
}

fn tune_for(ending: Ending) -> List<F64> {
  if ending == :struck(:eye) { [523.3, 659.3, 784.0, 1046.5] } else { [196.0, 164.8] }
}

task ring_at_boundaries {
  run while game.phase == :riding or playback.is_playing
  restart on playback.boundaries_met

  row = playback.rows[..playback.boundaries_met].last() else return

  // Resuming a ride isn't meeting its last boundary again.
  if playback.seconds - row.seconds > 0.15 { return }
  ring(if row.is_reflection { 2.0 * pitch_of(row.from) } else { pitch_of(row.into) })
}

task ring_at_end {
  run while game.phase == :ended

  ending = game.glint.ending else return
  for i, pitch in tune_for(ending) { ring(pitch, delay: 0.1 * F64(i)) }
}

pub fn ring(pitch: F64, delay: F64 = 0.0) {
  claim before Speaker.play(_, _) { @is_on }

  if not @is_on { return }
  Speaker.play(pitch, delay)
}
