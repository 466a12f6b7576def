// The page's title, with the star count and the buttons that aren't about one ride.
import icons { Icon }
import ../chimes
import ../commands { Order }
import ../game
import ../levels { Level }
import ../stars { Star }
import ../viewpoint

pub view Masthead() {
  <header>
    <h1>"Riding the Bent Light"</h1>
    <p class="total">
      <Icon name={icons.star}/>
      "{game.progress.total()} of {Level.all.size * Star.all.size}"
    </p>
    <Tool order={:follow} is_on={viewpoint.is_following}><Icon name={icons.video}/></Tool>
    <Tool order={:sound} is_on={chimes.is_on}>
      <Icon name={if chimes.is_on { icons.volume_2 } else { icons.volume_x }}/>
    </Tool>
    <Tool order={:help}><Icon name={icons.info}/></Tool>
    <button on.click={commands.run(:tables)}><Icon name={icons.layout_grid}/>"Tables"</button>
  </header>
}

view Tool(order: Order, is_on: Bool? = none, children: view()) {
  <button
    class="ghost icon"
    aria-label={order.label}
    aria-pressed={is_on}
    data-tip={order.label}
    data-tip-keys={order.keys.upper_ascii()}
    on.click={commands.run(order)}
  >
    children()
  </button>
}
