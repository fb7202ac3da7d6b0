// A move as a film, which has a scene for every moment.
import ../rules/kitchen { Kitchen }
import ../rules/spot { Side, Turn }
import ./scene { Scene, degrees_of }
import ./shots { Cue, Shot, blend }

const rewind_speed = 2.5

pub type Film {
  shots: List<Shot>,
  old_floor: Side,
  new_floor: Side,
  from_degrees: F64,
  to_degrees: F64,
  is_rewound: Bool = false,
}

// `twist` is how many degrees the player has already turned the room by hand.
pub fn of_turn(before: Kitchen, turn: Turn, twist: F64 = 0.0) -> Film {
  var after = before
  beats = after.turn(turn)
  degrees = degrees_of(before.floor)
  Film {
    shots: [shots.swing(before.grid)] + shots.of_fall(before.grid, beats, after.floor),
    old_floor: before.floor,
    new_floor: after.floor,
    from_degrees: degrees + twist,
    to_degrees: degrees + (if turn == :right { 90.0 } else { -90.0 }),
  }
}

// The room swings back from a twist that came to nothing.
pub fn of_recoil(kitchen: Kitchen, twist: F64) -> Film {
  degrees = degrees_of(kitchen.floor)
  Film {
    shots: [shots.swing(kitchen.grid)],
    old_floor: kitchen.floor,
    new_floor: kitchen.floor,
    from_degrees: degrees + twist,
    to_degrees: degrees,
  }
}

pub fn of_undo(before: Kitchen, turn: Turn) -> Film {
  Film { ..of_turn(before, turn), is_rewound: true }
}

pub fn Film.ms(self) -> F64 {
  @forward_ms() / (if @is_rewound { rewind_speed } else { 1.0 })
}

fn Film.forward_ms(self) -> F64 { @shots.sum(shot => shot.ms) }

// The noises from the first time up to the second. An undo is silent.
pub fn Film.cues_between(self, from_ms: F64, to_ms: F64) -> List<Cue> {
  if @is_rewound { return [] }
  var cues = List<Cue>(), begins = 0.0
  for shot in @shots {
    if from_ms <= begins < to_ms { cues.append(shot.cues(@new_floor)) }
    begins += shot.ms
  }

  cues
}

// An undo isn't a turn, and nor is a recoil.
pub fn Film.is_a_turn(self) -> Bool { not @is_rewound and @new_floor != @old_floor }

// Each kind of noise that a turn makes, for when its film isn't shown.
pub fn Film.cues_at_once(self) -> List<Cue> {
  if not @is_a_turn() { return [] }
  heard = @cues_between(0.0, @ms())
  Cue.all.filter(cue => heard.has(cue))
}

pub fn Film.scene_at(self, ms: F64) -> Scene {
  var left = if @is_rewound { @forward_ms() - ms * rewind_speed } else { ms }
  var index = 0
  while index < @shots.size - 1 and left >= @shots[index].ms {
    left -= @shots[index].ms
    index += 1
  }

  shot = @shots[index]
  time = (left / shot.ms).clamp(0.0, 1.0)
  if shot.action == :swing { @swinging(shot, time) } else { @falling(shot, time) }
}

// The pieces are carried round at first, and twist upright just in time.
fn Film.swinging(self, shot: Shot, time: F64) -> Scene {
  late = max(2.0 * time - 1.0, 0.0)
  Scene {
    grid: shot.grid,
    floor: @old_floor,
    degrees: blend(@from_degrees, @to_degrees, shot.action.eased(time)),
    tilt: -blend(@from_degrees, @to_degrees, shot.action.eased(late)),
  }
}

fn Film.falling(self, shot: Shot, time: F64) -> Scene {
  part = shot.action.eased(time)
  Scene {
    grid: shot.grid,
    floor: @new_floor,
    degrees: @to_degrees,
    tilt: -@to_degrees,
    drops: Map.of(shot.glides, glide => (glide.spot, blend(glide.from, glide.to, part))),
    flashes: if shot.action == :pause and not @is_rewound { shot.events } else { [] },
    flash_age: part,
  }
}
