// The caller, in her curlers and her socks.
import ../rules/caller { Outfit }
import ../rules/socks { Body }

// `alarm` goes from 0 to 1 as the echo swells.
pub view Figure(body: Body, outfit: Outfit, is_talking: Bool, alarm: F64) {
  lean = body.velocity.x / 22.0
  stride = 9.0 + body.velocity.length() / 30.0

  <g
    class="figure"
    style.--gown={outfit.gown}
    style.--hair={outfit.hair}
    style.--skin={outfit.skin}
    transform="translate({body.position.x} {body.position.y})"
  >
    <radialGradient id="spotlight">
      <stop offset="0.5" stop-color="#fff6dc" stop-opacity="0.6"/>
      <stop offset="1" stop-color="#fff6dc" stop-opacity="0"/>
    </radialGradient>
    <circle cy="-16" r="92" fill="url(#spotlight)" stroke="none"/>
    <ellipse class="shadow" cy="36" rx="36" ry="12"/>
    <g transform="rotate({lean} 0 20)">
      <Sock reach={stride}/>
      <g transform="scale(-1 1)"><Sock reach={stride}/></g>
      <g transform="rotate({stride * 5.0 - 80.0} -14 -20)">
        <rect class="gown" x="-44" y="-26" width="34" height="12" rx="6"/>
        <circle class="skin" cx="-46" cy="-20" r="7"/>
      </g>
      <path class="gown" d="M-15-28h30l13 40q-28 12-56 0z"/>
      <path class="sash" d="M-19-8q19 6 38 0"/>
      <g transform="translate(0 -46)"><Head is_talking={is_talking} alarm={alarm}/></g>
    </g>
  </g>
}

view Sock(reach: F64) {
  <path class="sock-edge" d="M8 10L{reach} 34h11"/>
  <path class="sock" d="M8 10L{reach} 34h11"/>
  <path class="stripes" d="M8 10L{reach} 34h11"/>
}

view Head(is_talking: Bool, alarm: F64) {
  <circle class="hair" cy="-6" r="26"/>
  <ellipse class="skin" cy="3" rx="21" ry="20"/>
  for turn in [-42, 0, 42] {
    <rect class="curler" x="-9" y="-36" width="18" height="12" rx="5" transform="rotate({turn})"/>
  }
  for x in [-8, 7] {
    <circle class="white" cx={x} cy="-1" r={2.0 + alarm * 6.0}/>
    <circle class="pupil" cx={x} cy="-1" r="2.8"/>
  }
  <ellipse class="mouth" cy="13" rx="5.5" ry={if is_talking { 5.0 } else { 1.5 }}/>
  <path class="phone" d="M20-14q16-2 15 18t-20 24l-4-10q13-3 13-13l-6-5z"/>
  <circle class="skin" cx="31" cy="13" r="7"/>
}
