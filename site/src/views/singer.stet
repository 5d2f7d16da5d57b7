// A singer in the wind. The world runs by one clock and her lips by another, which is the trick.
import ../rules/wind

pub view Singer(world_seconds: F64, mouth: F64) {
  <svg viewBox="0 0 400 220" aria-hidden="true">
    <circle class="halo" cx="232" cy="98" r="112"/>
    <circle class="halo" cx="232" cy="98" r="94"/>
    <circle class="sun" cx="232" cy="98" r="77"/>
    <g
      class="body"
      transform="rotate({(2.5 * (3.0 * world_seconds).sin() - 4.0).to_fixed(2)} 205 200)"
    >
      for number in 0..wind.lock_count {
        <path
          class="hair"
          class.lit={number % 3 == 1}
          d={wind.lock_of_hair(number).path(world_seconds)}
        />
      }
      <path class="scarf" d={wind.scarf.path(world_seconds)}/>
      <Profile jaw={7.0 * mouth}/>
      <path
        class="hair"
        d="M241 68C236 44 206 38 188 50C168 64 170 100 190 120C204 112 206 98 210 88C216 76 230 76 241 68z"
      />
      <path class="scarf" d="M191 134C200 141 211 141 220 137L223 150C212 157 196 156 186 149z"/>
      <path class="lash" d="M227 86q5 4 10 0"/>
      <circle class="earring" cx="209" cy="110" r="6"/>
    </g>
    <path class="stand" d="M280 116L306 130V220"/>
    <path class="microphone" d="M270 111l9 5"/>
    for number in 0..wind.confetti_count {
      piece = wind.confetto(number, world_seconds)
      <ellipse
        class="confetto shade-{number % 3}"
        rx={piece.size}
        ry={piece.size * 0.6 * piece.turn}
        transform="translate({piece.x.to_fixed(1)} {piece.y.to_fixed(1)}) rotate({piece.tilt.to_fixed(0)})"
      />
    }
  </svg>
}

// `jaw` is how far her chin has dropped.
view Profile(jaw: F64) {
  live drop = jaw.round_to(1)

  <path
    class="skin"
    d="M192 128C176 108 174 48 212 48C230 48 240 58 242 72C243 77 241 80 242 83C244 88 249 92 250 95C251 99 246 99 245 100C245 102 248 104 247 106L237 108L246 {107.0 + @drop}c1 4-3 4-3 7c1 5-1 10-8 10C229 {124.0 + @drop} 222 122 219 128C217 136 218 146 222 154C228 166 246 182 248 204V240H150C150 200 160 174 178 160C188 152 193 140 192 128z"
  />
  <path class="lips" d="M246 104.5L237 108L245 {109.0 + @drop}"/>
}
