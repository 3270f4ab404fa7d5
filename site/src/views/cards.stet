// The cards for a call that's paused, and for one that has ended.
import icons { Icon }
import ../booking
import ../game
import ../records
import ../replay
import ../rules/call { Outcome }
import ../rules/caller { Star }
import ../rules/show_number { ShowNumber }
import ../rules/show_size { radios_in_show }
import ../rules/ticks { clock }

pub view PauseCard() {
  <section class="notice" aria-label="Paused">
    <h2>"{game.caller.name} is on hold"</h2>
    <footer>
      <button class="primary" autofocus on.click={game.resume()}>
        <Icon name={icons.play}/>"Back on the air"
      </button>
      <button on.click={game.start_over()}>
        <Icon name={icons.rotate_ccw}/>
        if game.is_overnight { "Start the show over" } else { "Start over" }
      </button>
    </footer>
  </section>
}

table headline(outcome: Outcome) -> Str {
  :cleared     => "Peace at last"
  :cut_off     => "The host hung up"
  :out_of_time => "Bumped for the news"
}

pub view ResultCard(outcome: Outcome) {
  live earned = game.caller.stars_for(game.call)

  has_next = outcome == :cleared and game.program.next_line() is not none
  radios = game.caller.house.radios.size

  <section id="result" class="notice result" aria-label="Result">
    <h2>{headline(outcome)}</h2>
    <p role="status">
      "{game.call.switches.off_count} of {radios} radios off in {clock(game.call.ticks_taken())}"
    </p>
    <ul>
      for star in Star.all {
        <li class.earned={@earned.has(star)}>
          <span role="img" aria-label={if @earned.has(star) { "Earned" } else { "Missed" }}>
            <Icon name={icons.star}/>
          </span>
          match star {
            :all_off => "Every radio off"
            :no_howl => "Without a howl"
            :in_time => "Within {game.caller.par_seconds} s"
          }
        </li>
      }
    </ul>
    <footer>
      if has_next {
        <button
          class="primary"
          autofocus
          on.click={game.choose(game.program.next_line() else return)}
        >
          <Icon name={icons.phone_forwarded}/>"Next caller"
        </button>
      }
      <button on.click={replay.open()}>
        <Icon name={icons.cassette_tape}/>"Hear the broadcast"
      </button>
      <button class.primary={not has_next} autofocus={not has_next} on.click={game.start_over()}>
        <Icon name={icons.rotate_ccw}/>"Try again"
      </button>
    </footer>
  </section>
}

pub view ShowResultCard(number: ShowNumber, outcome: Outcome) {
  score = game.broadcast.score()

  <section id="result" class="notice result" aria-label="Result">
    <h2>
      if score.is_won { "Quiet till morning" } else { {headline(outcome)} }
    </h2>
    <p role="status">"{score.radios} of {radios_in_show} radios off in {clock(score.ticks)}"</p>
    if game.has_next_call {
      <p class="remark">"The host has {clock(game.call.patience)} of patience left."</p>
      <footer>
        <button class="primary" autofocus on.click={game.bring_on_next_caller()}>
          <Icon name={icons.phone_forwarded}/>"Next caller"
        </button>
        <button on.click={game.start_over()}>
          <Icon name={icons.rotate_ccw}/>"Start the show over"
        </button>
      </footer>
    } else {
      if records.scorebook.best_for(number) is some(best) {
        <p class="remark">"Your best in show {number} is {best.in_words()}."</p>
      }
      <footer>
        if game.can_ring_back {
          <button class="primary" autofocus on.click={game.ring_back()}>
            <Icon name={icons.phone_outgoing}/>"Ring her back"
          </button>
        }
        <button on.click={replay.open()}>
          <Icon name={icons.cassette_tape}/>"Hear the broadcast"
        </button>
        <button
          class.primary={not game.can_ring_back}
          autofocus={not game.can_ring_back}
          on.click={game.start_over()}
        >
          <Icon name={icons.rotate_ccw}/>"Try again"
        </button>
        <button on.click={booking.offer_today()}><Icon name={icons.moon}/>"Another show"</button>
      </footer>
    }
  </section>
}
