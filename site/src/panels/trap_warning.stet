// Counts the reflections toward being trapped, in a corner of the picture.
import ../playback
import ../ride { most_reflections }

pub view TrapWarning() {
  if playback.trap_count > 0 {
    <p class="trap-warning">
      "Reflections toward being trapped: "
      <strong>"{playback.trap_count} of {most_reflections}"</strong>
    </p>
  }
}
