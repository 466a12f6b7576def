// Says how many aims reach the eye at a laid table, which has no stars.
import ../laying/survey { aim_count }
import ../tally

pub view Count() {
  <p class="panel count" role="status">
    <span>
      if tally.winning_aims is some(winning) {
        <strong>"{winning.size} of {aim_count}"</strong>
        " aims reach the eye without steering."
      } else {
        "Counting…"
      }
    </span>
  </p>
}
