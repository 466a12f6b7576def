// The stars: this table's three with their goals, and any table's in a row.
import icons { Icon }
import ../game
import ../levels { Level }
import ../stars { Star }
import ../words

pub view Goals(level: Level) {
  live just_won = stars.won_by(game.glint, level)

  <ul class="goals" aria-label="Stars at this table">
    for star in Star.all {
      is_earned = game.progress.has(level, star)
      <li class="panel" class.earned={is_earned} class.just-won={@just_won.has(star)}>
        <StarIcon is_earned={is_earned}/>
        {words.goal(star, level)}
      </li>
    }
  </ul>
}

pub view StarRow(level: Level) {
  <span class="star-row">
    for star in Star.all { <StarIcon is_earned={game.progress.has(level, star)}/> }
  </span>
}

view StarIcon(is_earned: Bool) {
  <span
    class="star"
    class.lit={is_earned}
    role="img"
    aria-label={if is_earned { "Earned" } else { "Not yet earned" }}
  >
    <Icon name={icons.star}/>
  </span>
}
