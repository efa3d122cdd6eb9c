// The result of a walk. It lies over the foot of the stage, or under a low one, clear of the lens.
import icons { Icon }
import ./game
import ./rules/score { Score, Star }
import ./rules/walk { Walk }

fn figure_for(star: Star, result: Score) -> Text {
  match star {
    :sleeve => "{result.burrs_left.with_noun("burr", "burrs")} left"
    :wool => "{result.spent.wool} mm of wool"
    :picks => result.spent.picks.with_noun("pick", "picks")
  }
}

// What a star that was missed needed.
fn need_of(star: Star, result: Score) -> Text {
  limit = match star {
    :sleeve => return "a clean sleeve"
    :wool => "{result.allowed.wool} mm or less"
    :picks => "{result.allowed.picks} or fewer"
  }

  if result.is_won() { limit } else { "a win with {limit}" }
}

pub view Stars(count: Int) {
  <span class="stars" role="img" aria-label="{count} of 3 stars">
    for place in 1..=3 {
      <span class.earned={place <= count}><Icon name={icons.star}/></span>
    }
  </span>
}

pub view Outcome(trip: Walk) {
  result = trip.score()

  // The focus comes here and not to Again, so that a late key press can't wipe the result.
  <section class="outcome" aria-label="Result" tabindex="-1" autofocus>
    <header>
      <Stars count={result.stars()}/>
      <h2>
        if result.is_won() { "A clean sleeve!" } else { "Out of time" }
      </h2>
      if game.is_new_best { <strong class="new-best">"New best!"</strong> }
    </header>
    <ul>
      for star in Star.all {
        <li class.earned={result.earns(star)}>
          <Icon name={icons.star}/>
          <strong>{figure_for(star, result)}</strong>
          if not result.earns(star) { ": needed {need_of(star, result)}" }
        </li>
      }
    </ul>
    if game.is_new_best and game.is_unsaved {
      <small>"This best couldn’t be saved for next time."</small>
    }
    <div class="onward">
      <button class="primary" on.click={game.walk_home(trip.hedge)}>"Again"</button>
      <button on.click={game.open_chooser()}>"Another hedge"</button>
      <button on.click={game.start_over()}>"Free play"</button>
    </div>
  </section>
}
