// The cats. Like every drawing here, each is centered on the origin of a square 100 units wide.

const coats: List<Literal> = ["ginger", "smoke", "cream", "sooty"]

pub type Mood = calm | startled | asleep | blissful

fn coat(number: Int) -> Literal { coats[number % coats.size] }

pub view Cat(number: Int, mood: Mood = :calm) {
  <g class="cat {coat(number)} {mood.name}">
    <g class="tail">
      <path class="tail-edge" d="M-28 10 C-48 4 -32 -18 -39 -38"/>
      <path class="tail-fur" d="M-28 10 C-48 4 -32 -18 -39 -38"/>
    </g>
    <g class="legs back">
      <rect class="shade" x="-21" y="18" width="12" height="29" rx="6"/>
      <rect class="fur" x="-33" y="18" width="13" height="30" rx="6.5"/>
    </g>
    <g class="legs front">
      <rect class="shade" x="18" y="18" width="12" height="29" rx="6"/>
      <rect class="fur" x="6" y="18" width="13" height="30" rx="6.5"/>
    </g>
    <rect class="fur" x="-37" y="-7" width="71" height="41" rx="20"/>
    <path class="stripes" d="M-24 -3 q3 6 1 12 M-14 -5 q3 7 1 14"/>
    <g transform={if mood == :blissful { "translate(24 8)" } else { "translate(17 -13)" }}>
      <Head mood={mood}/>
    </g>
  </g>
}

pub view CurledCat(number: Int) {
  <g class="cat {coat(number)} asleep">
    <g class="breathing">
      <ellipse class="fur" cx="-7" cy="9" rx="25" ry="19"/>
      <path class="stripes" d="M-23 -2 q4 4 4 9 M-14 -7 q3 5 3 11"/>
    </g>
    <g transform="translate(12 0) rotate(10) scale(0.82)"><Head mood={:asleep}/></g>
    <path class="snore" d="M-22 -32 h8 l-8 9 h8"/>
  </g>
}

view Head(mood: Mood) {
  <path class="fur" d="M-23 -6 L-22 -32 L-4 -19 Z M23 -6 L22 -32 L4 -19 Z"/>
  <ellipse class="fur" rx="26" ry="21"/>
  <path class="pink" d="M-19 -17 V-25 L-12 -20 Z M19 -17 V-25 L12 -20 Z"/>
  <path class="stripes" d="M0 -18 v6 M-7 -17 l1 4 M7 -17 l-1 4"/>
  <ellipse class="muzzle" cy="9" rx="12" ry="8.5"/>
  <path class="pink" d="M-3.5 3 h7 l-3.5 4 Z"/>
  <path class="whiskers" d="M-17 6 l-13 -2 M-17 10 l-12 3 M17 6 l13 -2 M17 10 l12 3"/>
  match mood {
    :calm => <g class="blinking"><Eyes radius={5.2} pupil={3.6}/></g>
    :startled => <Eyes radius={7.5} pupil={2.4}/>
    :asleep => <path class="lids" d="M-16 -3 q5 5 10 0 M6 -3 q5 5 10 0"/>
    :blissful => <path class="lids" d="M-16 -1 q5 -7 10 0 M6 -1 q5 -7 10 0"/>
  }
  if mood == :startled {
    <ellipse class="pupil" cy="12" rx="3" ry="3.5"/>
  } else {
    <path class="mouth" d="M-6 10 q3 3 6 -2 q3 5 6 2"/>
  }
}

view Eyes(radius: F64, pupil: F64) {
  for x in [-11, 11] {
    <circle class="eye" cx={x} cy="-3" r={radius}/>
    <circle class="pupil" cx={x} cy="-3" r={pupil}/>
  }
}
