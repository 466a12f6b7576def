// The stars: this table's three goals, and a row of marks for any table.
import icons { Icon }
import ../game
import ../levels { Level }
import ../stars { Star }
import ../words

pub view Goals(level: Level) {
  live just_won = stars.won_by(game.glint, level)

  <ul class="goals" aria-label="Stars at this table">
    for star in Star.all {
      is_earned = game.progress.has(level, star)
      <li class="panel" class.earned={is_earned} class.just-won={@just_won.has(star)}>
        <Mark is_earned={is_earned}/>
        {words.goal(star, level)}
      </li>
    }
  </ul>
}

pub view Marks(level: Level) {
  <span class="marks">
    for star in Star.all { <Mark is_earned={game.progress.has(level, star)}/> }
  </span>
}

view Mark(is_earned: Bool) {
  <span
    class="mark"
    class.lit={is_earned}
    role="img"
    aria-label={if is_earned { "Earned" } else { "Not yet earned" }}
  >
    <Icon name={icons.star}/>
  </span>
}
