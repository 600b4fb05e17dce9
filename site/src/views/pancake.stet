// The drawings of a pancake and its plate. Each is centered on the origin.
import math { tau }
import ../rules/pancakes { Pancake, Topping }

const radius = 82.0

// Successive multiples of this angle never line up, so they scatter things evenly.
const golden_angle = 2.39996

// Gradients that every picture on the page shares.
pub view Paints() {
  <svg class="paints" aria-hidden="true">
    <defs>
      <radialGradient id="batter">
        <stop offset="0" stop-color="#c67a2c"/>
        <stop offset="0.5" stop-color="#d58e3a"/>
        <stop offset="0.74" stop-color="#e5a851"/>
        <stop offset="0.84" stop-color="#d48d39"/>
        <stop offset="0.92" stop-color="#f2cb7e"/>
        <stop offset="1" stop-color="#fae3aa"/>
      </radialGradient>
      <radialGradient id="china">
        <stop offset="0.7" stop-color="#efe9db"/>
        <stop offset="0.82" stop-color="#fffdf7"/>
        <stop offset="1" stop-color="#f7f2e6"/>
      </radialGradient>
    </defs>
  </svg>
}

pub view Plate() {
  <circle class="plate-shadow" cx="3" cy="7" r="116"/>
  <circle fill="url(#china)" r="116"/>
  <circle class="plate-band" r="114"/>
}

pub view Batter(topping: Topping) {
  live seed = F64(Int(topping)) * 1.7

  <path class="batter" fill="url(#batter)" d={outline(@seed)}/>
  for i in 0..46 {
    angle = golden_angle * F64(i * i) + @seed
    <ellipse
      class={if i % 3 == 0 { "freckle" } else { "bubble" }}
      transform="rotate({angle.to_degrees().to_fixed(0)})"
      cx={20.0 + 7.6 * F64(i).sqrt()}
      rx={1.0 + F64(i % 4) * 0.5}
      ry={1.2 + F64(i % 5) * 0.8}
    />
  }
}

// No pancake is quite round.
fn outline(seed: F64) -> Text {
  points = List.filled_by(72, i => {
    angle = tau * F64(i) / 72.0
    reach = radius + 1.1 * (3.0 * angle + seed).sin() + 0.8 * (7.0 * angle + 2.0 * seed).sin()
    "{(reach * angle.cos()).to_fixed(1)} {(reach * angle.sin()).to_fixed(1)}"
  })

  "M {points.join(" L ")} Z"
}

// The cuts run clockwise from the top, and the one on the starting line is filled with syrup.
pub view Slicing(pancake: Pancake) {
  live degrees = 360.0 / F64(pancake.slices)
  live fruit_size = min(1.15, 0.3 + 5.0 / F64(pancake.slices))

  for cut in 0..pancake.slices {
    <g class="slice" transform="rotate({(F64(cut) * @degrees).to_fixed(1)})">
      <line class="crumb" y2={-radius}/>
      <line class="cut" y2={-radius - 1.0}/>
      <g transform="rotate({@degrees / 2.0}) translate(0 -55) scale({@fruit_size})">
        <Fruit topping={pancake.topping}/>
      </g>
    </g>
  }
  <line class="syrup" y2={-radius - 1.0}/>
  <line class="syrup-shine" x1="-1" x2="-1" y1="-30" y2="-72"/>
  <path class="melt" d="M -21 -6 Q -19 -24 2 -21 T 22 2 T 3 22 T -21 -6"/>
  <rect class="butter" x="-12" y="-12" width="24" height="24" rx="5" transform="rotate(20)"/>
}

// At speed, the fruit and the butter smear into rings.
pub view Blurred() {
  <circle class="batter" fill="url(#batter)" r={radius + 1.0}/>
  for width in [8, 16, 24] { <circle class="smear" r="55" stroke-width={width}/> }
  <circle class="melt" r="22"/>
  <circle class="butter" r="14"/>
  for ring in [30, 39, 52, 61, 74] {
    <circle class="streak" r={ring} pathLength="100" style.animation-duration="{500 + 9 * ring}ms"/>
  }
}

view Fruit(topping: Topping) {
  <circle class="fruit-shadow" r="12"/>
  match topping {
    :blueberry => {
      <circle fill="#39418f" r="10"/>
      <circle fill="#5966c2" cx="-1.5" cy="-1.5" r="7"/>
      <path
        fill="#20255c"
        d="M 0 -4 L 1.5 -1.5 L 4 -1 L 2 1 L 2.5 3.5 L 0 2.4 L -2.5 3.5 L -2 1 L -4 -1 L -1.5 -1.5 Z"
      />
    }
    :strawberry => {
      <path fill="#d92b40" d="M 0 13 C -15 3 -13 -11 0 -9 C 13 -11 15 3 0 13"/>
      <path
        class="pips"
        stroke="#ffd9a0"
        d="M -6 -2 v 1 M 0 -1 v 1 M 6 -2 v 1 M -3 3 v 1 M 3 3 v 1 M 0 8 v 1"
      />
      <path fill="#3f8a2c" d="M 0 -5 L -8 -8 L -3 -9 L -4 -13 L 0 -11 L 4 -13 L 3 -9 L 8 -8 Z"/>
    }
    :kiwi => {
      <circle fill="#8cc33c" stroke="#5f6f1e" r="11"/>
      <circle class="seeds" stroke="#26300f" r="5.8"/>
      <circle fill="#f1f6c4" r="3.6"/>
    }
    :orange => {
      <circle fill="#fff0cf" stroke="#ee7a08" stroke-width="2" r="11"/>
      <circle fill="#ff9a1f" r="8.5"/>
      <path stroke="#fff0cf" d="M -9 0 H 9 M 0 -9 V 9 M -6 -6 L 6 6 M -6 6 L 6 -6"/>
    }
    :fig => {
      <path
        fill="#f8e6c8"
        stroke="#672a68"
        stroke-width="2.2"
        d="M 0 13 C -3 7 -11 5 -10 -3 C -8 -14 8 -14 10 -3 C 11 5 3 7 0 13"
      />
      <circle fill="#bb3a66" cy="-2" r="6.4"/>
      <circle class="seeds" stroke="#f6c98a" cy="-2" r="3.4"/>
    }
  }
}
