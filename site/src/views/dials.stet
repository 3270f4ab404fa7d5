// The engineer's dials, beside the house.
import ../rules/broadcast { Broadcast }
import ../rules/call { Call, full_patience, ticks_until_news }
import ../rules/caller { Caller }
import ../rules/feedback { Feedback }
import ../rules/show_size { calls_in_show, radios_in_show }
import ../rules/ticks { clock, ticks_a_second }

pub view Dials(caller: Caller, call: Call, lamp: Str, is_lit: Bool, children: view()) {
  radios = caller.house.radios

  <aside aria-label="Dials">
    <p class="lamp" class.lit={is_lit}>{lamp}</p>
    <EchoMeter feedback={call.feedback}/>
    <dl>
      <div class="time"><dt>"Time"</dt><dd>{clock(call.ticks_taken())}</dd></div>
      <div class="news">
        <dt>"News in"</dt>
        <dd>"{(ticks_until_news - call.ticks_taken()).ceil_div(ticks_a_second)} s"</dd>
      </div>
      <div class="patience">
        <dt>"Host's patience"</dt>
        <dd><Bar label="Host's patience" share={F64(call.patience) / F64(full_patience)}/></dd>
      </div>
      children()
    </dl>
    <section>
      <h2>"{call.switches.off_count} of {radios.size} radios off"</h2>
      <ul>
        for index, radio in radios key index {
          <li class.off={not call.switches.is_on(index)}>
            <div>{radio.name}</div>
            if call.switches.off_at[index] is some(tick) {
              <div class="when">"off at {clock(tick)}"</div>
            } else {
              <Bar label="Echo from {radio.name}" share={call.gain_from(index)}/>
            }
          </li>
        }
      </ul>
    </section>
  </aside>
}

pub view ShowDials(broadcast: Broadcast) {
  <div class="call-number">
    <dt>"Call"</dt><dd>"{broadcast.call_index() + 1} of {calls_in_show}"</dd>
  </div>
  <div class="score"><dt>"Score"</dt><dd>"{broadcast.score().radios} of {radios_in_show}"</dd></div>
}

view Bar(label: Str, share: F64) {
  percent = (share * 100.0).round().to_int_clamped(0, 100)

  <div class="bar" role="meter" aria-label={label} aria-valuenow={percent}>
    <div style.width="{percent}%"></div>
  </div>
}

fn verdict(feedback: Feedback) -> Str {
  if feedback.is_howling() { return "Howling!" }
  if feedback.swell() > 0.6 {
    "Ringing"
  } else if feedback.swell() > 0.05 {
    "Echoing"
  } else {
    "Clear"
  }
}

// The needle sweeps 100 degrees, and the colored bands share its arc.
view EchoMeter(feedback: Feedback) {
  <svg
    class="echo-meter"
    class.howling={feedback.is_howling()}
    viewBox="0 0 220 140"
    role="img"
    aria-label="Echo: {verdict(feedback)}"
  >
    <rect class="face" width="220" height="140" rx="12"/>
    <g transform="translate(110 138)">
      <path class="band calm" d="M-76.6-64.3A100 100 0 0 1 17.4-98.5"/>
      <path class="band ringing" d="M17.4-98.5A100 100 0 0 1 76.6-64.3"/>
      for mark in -5..=5 {
        <path class="mark" d="M0-106v-8" transform="rotate({mark * 10})"/>
      }
      <text class="legend" y="-58">"echo"</text>
      <path
        class="needle"
        d="M0-20V-116"
        transform="rotate({(feedback.swell() * 100.0 - 50.0).round_to(1)})"
      />
    </g>
    <rect class="plate" y="106" width="220" height="34"/>
    <text class="verdict" x="110" y="129">{verdict(feedback)}</text>
  </svg>
}
