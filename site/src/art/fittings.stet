// The room, and the things that are screwed to it.
import ../rules/spot { Side }
import ../scene/scene { degrees_of }
import ./cat { CurledCat }
import ./pieces { Toast }

pub const wall_width = 30

// `degrees` is how far the room has turned, which decides the wall that looks like a floor.
pub view Room(size: Int, degrees: F64) {
  live side = size * 100
  live half = @side / 2

  <g transform="translate({-@half} {-@half})">
    <rect
      class="shell"
      x={-wall_width}
      y={-wall_width}
      width={@side + 2 * wall_width}
      height={@side + 2 * wall_width}
      rx="16"
    />
    for wall in Side.all {
      lowness = lowness_of(wall, degrees)
      if lowness > 0.0 {
        <g
          data-floor={wall.name}
          opacity={lowness.to_fixed(2)}
          transform="rotate({-degrees_of(wall)} {@half} {@half})"
        >
          <Floor side={@side}/>
        </g>
      }
    }
    <rect class="back-wall" width={@side} height={@side}/>
    <path class="grout" d={grout(size)}/>
    <g class="window" transform="translate({@half} {@half - 50})">
      <path class="sky" d="M-80 80 V-20 a80 80 0 0 1 160 0 V80 Z"/>
      <circle class="sun" cx="36" cy="-40" r="21"/>
      <path class="hill" d="M-80 80 V48 q40 -34 80 -4 t80 -8 V80 Z"/>
      <path
        class="sash"
        d="M-80 80 V-20 a80 80 0 0 1 160 0 V80 Z M0 -100 V80 M-80 0 H80 M-94 84 H94"
      />
    </g>
    <rect width={@side} height={@side}/>
  </g>
}

// This is 1 for the wall that's at the bottom, and fades to 0 as it's turned to the side.
fn lowness_of(wall: Side, degrees: F64) -> F64 {
  turns = (degrees - degrees_of(wall)) / 360.0
  max(1.0 - 4.0 * (turns - turns.round()).abs(), 0.0)
}

// It runs on under the walls at either side.
view Floor(side: Int) {
  <path class="tiles" d="M-27 {side} H{side + 27} v14 q0 13 -13 13 H-14 q-13 0 -13 -13 Z"/>
  <path class="checks" d={checks(side)}/>
  <path d="M-28 {side} H{side + 28}"/>
}

fn checks(side: Int) -> Text {
  var path = "M{side} {side} h27 v14 h-27 Z M0 {side + 14} h-27 q0 13 13 13 H0 Z "
  for along in 0..side by 50 {
    path.add("M{along} {side} h25 v14 h-25 Z M{along + 25} {side + 14} h25 v13 h-25 Z ")
  }

  path
}

fn grout(size: Int) -> Text {
  var path = ""
  for line in 1..size {
    path.add("M{line * 100} 0 v{size * 100} M0 {line * 100} h{size * 100} ")
  }

  path
}

pub view Counter(style: Int) {
  <rect class="worktop" x="-49" y="-49" width="98" height="98" rx="7"/>
  match style % 3 {
    0 => {
      <rect class="door" x="-39" y="-39" width="78" height="78" rx="4"/>
      <rect class="panel" x="-28" y="-28" width="44" height="56" rx="3"/>
      <circle class="knob" cx="27" r="4.5"/>
    }
    1 => for y in [-39, 0] {
      <rect class="door" x="-39" y={y} width="78" height="39" rx="4"/>
      <rect class="knob" x="-12" y={y + 15} width="24" height="7" rx="3.5"/>
    }
    else => for side in [-1, 1] {
      <rect class="door" x={min(side * 39, 0)} y="-39" width="39" height="78" rx="4"/>
      <circle class="knob" cx={side * 10} cy="-12" r="4.5"/>
    }
  }
}

// A basket or a plate has a cubbyhole, on whose top other things can rest.
pub view Cubbyhole(is_for_cat: Bool) {
  <g class={if is_for_cat { "for-cat" } else { "for-toast" }}>
    <rect class="cubby" x="-49" y="-49" width="98" height="98" rx="7"/>
    <rect class="cubby-back" x="-42" y="-42" width="84" height="84" rx="14"/>
  </g>
}

pub view Basket(cat: Int?) {
  if cat is some(number) {
    <g class="arriving"><CurledCat number={number}/></g>
  } else {
    <path class="wanted" d="M-17 -10 L-17 -31 L-6 -24 H6 L17 -31 V-10 C17 6 -17 6 -17 -10 Z"/>
    <ellipse class="cushion" cy="14" rx="29" ry="9"/>
  }
  <path class="wicker" d="M-35 15 Q0 23 35 15 L30 33 Q28 38 22 38 H-22 Q-28 38 -30 33 Z"/>
  <path class="weave" d="M-31 26 Q0 32 31 26 M-21 20 l2 15 M-7 22 v14 M7 22 v14 M21 20 l-2 15"/>
}

pub view Plate(is_served: Bool) {
  <circle class="china" r="36"/>
  <circle class="rim" r="29"/>
  if is_served {
    <g class="arriving"><g transform="rotate(-8) scale(0.58)"><Toast/></g></g>
  } else {
    <path class="wanted" d="M-13 16 V-3 C-21 -8 -17 -17 -8 -17 H8 C17 -17 21 -8 13 -3 V16 Z"/>
  }
}

pub view Splat() {
  <g class="splat">
    <path d="M-62 50 q-6 -14 12 -12 q4 -16 18 -8 H32 q14 -8 18 8 q18 -2 12 12 q-2 10 -16 8 q-2 18 -13 16 q-8 -2 -8 -13 H-6 q0 9 -8 9 t-8 -10 H-48 q-12 0 -14 -10 Z"/>
    <circle cx="-58" cy="20" r="6"/>
    <circle cx="60" cy="16" r="4.5"/>
  </g>
}
