// The toast, the utensils, and the pair that toast makes with a cat.
import ./cat { Cat }

const slice =
  "M-31 44 Q-37 44 -37 38 V-8 C-52 -18 -46 -46 -20 -46 H20 C46 -46 52 -18 37 -8 V38 Q37 44 31 44 Z"

// The buttered side is the bottom one.
pub view Toast(is_worried: Bool = false) {
  <g class="toast-slice">
    <path class="crust" d={slice}/>
    <path class="crumb" d={slice} transform="translate(0 -1) scale(0.8 0.82)"/>
    <path
      class="butter"
      d="M-39 27 q10 -9 20 -3 t20 -1 t20 1 t18 2 V42 q0 6 -6 6 H-33 q-6 0 -6 -6 Z"
    />
    <path class="shine" d="M-29 34 h13 M-8 34 h2"/>
    <circle class="dot" cx="-12" cy="-11" r="3.6"/>
    <circle class="dot" cx="12" cy="-11" r="3.6"/>
    <ellipse class="cheek" cx="-20" cy="-2" rx="5" ry="3.2"/>
    <ellipse class="cheek" cx="20" cy="-2" rx="5" ry="3.2"/>
    if is_worried {
      <ellipse class="dot" cy="3" rx="4" ry="5.5"/>
    } else {
      <path class="smile" d="M-6 -2 q6 7 12 0"/>
    }
  </g>
}

// Feet one way and butter the other, so neither can win, and they spin on the spot.
pub view Pair(cat: Int) {
  <rect class="field" x="-47" y="-47" width="94" height="94" rx="22"/>
  <g class="spinning">
    <circle class="whirl" r="41"/>
    <g transform="translate(-2 -21) rotate(180) scale(0.56 0.46)"><Toast/></g>
    <g transform="translate(-2 8) scale(0.68)"><Cat number={cat} mood={:blissful}/></g>
  </g>
}

pub view Utensil(number: Int) {
  <g transform="rotate(32) scale(1.04)">
    match number % 3 {
      0 => <path
        class="steel"
        d="M-17 -47 v24 q0 13 12 16 V14 H5 V-7 q12 -3 12 -16 v-24 h-6 v22 h-7.5 v-24 h-7 v24 H-11 v-22 Z"
      />
      1 => {
        <path class="steel" d="M-5 14 V-6 C-26 -14 -22 -51 0 -51 S26 -14 5 -6 V14 Z"/>
        <path class="shine" d="M-9 -27 q0 -12 7 -15"/>
      }
      else => {
        <path class="steel" d="M-5 14 V-4 L-17 -12 L-19 -46 H19 L17 -12 L5 -4 V14 Z"/>
        <path d="M-9 -38 v19 M0 -38 v19 M9 -38 v19"/>
      }
    }
    <rect class="handle" x="-8" y="6" width="16" height="47" rx="8"/>
    <circle class="rivet" cy="43" r="2.5"/>
  </g>
}
