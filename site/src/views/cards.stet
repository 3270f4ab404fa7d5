// The cards for a call that's paused, and for one that has ended.
import icons { Icon }
import ../booking
import ../game
import ../records
import ../replay
import ../rules/call { Outcome }
import ../rules/caller { Star }
import ../rules/score { Score }
import ../rules/show_number { ShowNumber }
import ../rules/show_size { radios_in_show }
import ../rules/ticks { clock }

pub view PauseCard() {
  <section class="notice" aria-label="Paused">
    <h2>"{game.caller.name} is on hold"</h2>
    <footer>
      <button class="primary" autofocus on.click={game.resume()}>
        <Icon name={icons.play}/>"Back on the air"
      </button>
      <button on.click={game.start_over()}>
        <Icon name={icons.rotate_ccw}/>
        if game.is_overnight { "Start the show over" } else { "Start over" }
      </button>
    </footer>
  </section>
}

pub view ResultCard(outcome: Outcome) {
  match game.program {
    :line(_) => <LineResult outcome={outcome}/>
    :show(_) if game.has_next_call => <BetweenCalls/>
    :show(number) => <ShowResult number={number} outcome={outcome}/>
  }
}

view LineResult(outcome: Outcome) {
  live earned = game.caller.stars_for(game.call)

  has_next_line = outcome == :cleared and game.program.next_line() is not none

  <Result
    headline={headline_for(outcome)}
    tally={tally(
      game.call.switches.off_count,
      game.caller.house.radios.size,
      game.call.ticks_taken(),
    )}
    choices={only_if(has_next_line, :next_line) + [Choice.hear_broadcast, :try_again]}
  >
    <ul>
      for star in Star.all {
        <li class.earned={@earned.has(star)}>
          <span role="img" aria-label={if @earned.has(star) { "Earned" } else { "Missed" }}>
            <Icon name={icons.star}/>
          </span>
          match star {
            :all_off => "Every radio off"
            :no_howl => "Without a howl"
            :in_time => "Within {game.caller.par_seconds} s"
          }
        </li>
      }
    </ul>
  </Result>
}

view BetweenCalls() {
  <Result
    headline={headline_for(:cleared)}
    tally={tally_of(game.broadcast.score())}
    choices={[:next_call, :start_show_over]}
  >
    <p class="remark">"The host has {clock(game.call.patience)} of patience left."</p>
  </Result>
}

view ShowResult(number: ShowNumber, outcome: Outcome) {
  score = game.broadcast.score()

  <Result
    headline={if score.is_won { "Quiet till morning" } else { headline_for(outcome) }}
    tally={tally_of(score)}
    choices={
      only_if(game.can_ring_back, :ring_back) + [Choice.hear_broadcast, :try_again, :another_show]
    }
  >
    if records.scorebook.best_for(number) is some(best) {
      <p class="remark">"Your best in show {number} is {best.in_words()}."</p>
    }
  </Result>
}

view Result(headline: Str, tally: Str, choices: [Choice], children: view()) {
  // The first choice that leads on stands out, and has the focus.
  primary = choices.first_where(choice => choice != :hear_broadcast)

  <section
    id="result"
    class="notice result"
    class.offers-ring-back={choices.has(:ring_back)}
    aria-label="Result"
  >
    <h2>{headline}</h2>
    <p role="status">{tally}</p>
    children()
    <footer>
      for choice in choices {
        <button
          class.primary={choice == primary}
          autofocus={choice == primary}
          on.click={follow(choice)}
        >
          <Icon name={choice.icon}/>{choice.label}
        </button>
      }
    </footer>
  </section>
}

table headline_for(outcome: Outcome) -> Str {
  :cleared     => "Peace at last"
  :cut_off     => "The host hung up"
  :out_of_time => "Bumped for the news"
}

fn tally(off: Int, radios: Int, ticks: Int) -> Text {
  "{off} of {radios} radios off in {clock(ticks)}"
}

fn tally_of(score: Score) -> Text { tally(score.radios, radios_in_show, score.ticks) }

table Choice      | label: Str            | icon: icons.Drawing {
  next_line       | "Next caller"         | icons.phone_forwarded
  next_call       | "Next caller"         | icons.phone_forwarded
  ring_back       | "Ring her back"       | icons.phone_outgoing
  hear_broadcast  | "Hear the broadcast"  | icons.cassette_tape
  try_again       | "Try again"           | icons.rotate_ccw
  start_show_over | "Start the show over" | icons.rotate_ccw
  another_show    | "Another show"        | icons.moon
}

fn only_if(is_offered: Bool, choice: Choice) -> List<Choice> {
  if is_offered { [choice] } else { [] }
}

fn follow(choice: Choice) {
  match choice {
    :next_line => game.choose(game.program.next_line() else panic("the last line doesn't offer it"))
    :next_call => game.bring_on_next_caller()
    :ring_back => game.ring_back()
    :hear_broadcast => replay.open()
    :try_again | :start_show_over => game.start_over()
    :another_show => booking.offer_today()
  }
}
