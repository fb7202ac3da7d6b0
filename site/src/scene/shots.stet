// Cuts a move into shots. The rules have already decided what happens, so this only sets the pace.
import ../rules/gravity { Beat }
import ../rules/grid { Grid }
import ../rules/spot { Side, Spot }
import ../rules/step { Event }

const swing_ms = 400.0
const first_square_ms = 190.0
const pause_ms = 300.0
const landing_ms = 60.0

pub type Cue = swing | thud | hum | clang | meow | ding | splat | fanfare

// Over a shot, the thing at the spot is drawn from `from` to `to` squares nearer to the floor.
pub data Glide { spot: Spot, from: F64, to: F64 }

// In a drop, `fallen` is how many squares of speed things have already picked up.
pub type Action = swing | drop(fallen: Int) | pause

pub data Shot {
  action: Action,
  ms: F64,
  grid: Grid,
  glides: List<Glide> = [],

  // What happened at the instant before this shot.
  events: List<Event> = [],
}

pub fn swing(grid: Grid) -> Shot { Shot { action: :swing, ms: swing_ms, grid } }

pub fn of_fall(start: Grid, beats: [Beat], floor: Side) -> List<Shot> {
  var shots = List<Shot>(), fallen = 0, events = List<Event>()
  for index, beat in beats {
    shots.push(drop(if index == 0 { start } else { beats[index - 1].after }, beat, fallen, events))
    events = beat.events
    fallen += 1

    // Everything stops for a moment when a pair forms or parts, so that nobody misses it.
    if index == beats.size - 1 or events.any(event => event.what is :stick | :knock) {
      shots.push(pause(beat, floor))
      events = []
      fallen = 0
    }
  }

  shots
}

// The distance that something falls grows as the square of the time.
fn drop(grid: Grid, beat: Beat, fallen: Int, events: [Event]) -> Shot {
  ms = first_square_ms * (F64(fallen + 1).sqrt() - F64(fallen).sqrt())
  glides = beat.events.map(event => Glide { spot: event.from, from: 0.0, to: 1.0 })
  Shot { action: :drop(fallen), ms, grid, glides, events }
}

// After a knock, the utensil bounces back up and the cat leaps off its toast.
fn pause(beat: Beat, floor: Side) -> Shot {
  knocks = beat.events.filter(event => event.what == :knock)
  glides = knocks.flat_map(knock => {
    [knock.from, knock.from.toward(floor)].map(spot => Glide { spot, from: 1.0, to: 0.0 })
  })

  ms = if beat.events.all(event => event.what == :fall) { landing_ms } else { pause_ms }
  Shot { action: :pause, ms, grid: beat.after, glides, events: beat.events }
}

// The noises that the shot begins with, each named once.
pub fn Shot.cues(self, floor: Side) -> List<Cue> {
  if @action == :swing { return [:swing] }
  heard = @events.filter_map(event => @cue_of(event, floor))
  Cue.all.filter(cue => heard.has(cue))
}

fn Shot.cue_of(self, event: Event, floor: Side) -> Cue? {
  match event.what {
    :fall => if @has_landed(event.to, floor) { :thud } else { none }
    :stick => :hum
    :knock => :clang
    :nap => :meow
    :serve => :ding
  }
}

fn Shot.has_landed(self, spot: Spot, floor: Side) -> Bool {
  @grid.at(spot.toward(floor)) != :empty and not @glides.any(glide => glide.spot == spot)
}

// How much of the shot's movement is done once this much of its time has passed, both from 0 to 1.
pub fn Action.eased(self, time: F64) -> F64 {
  match self {
    :swing => time * time * (3.0 - 2.0 * time)
    :pause => 1.0 - (1.0 - time) * (1.0 - time)
    :drop(fallen) => {
      root = blend(F64(fallen).sqrt(), F64(fallen + 1).sqrt(), time)
      root * root - F64(fallen)
    }
  }
}

pub fn blend(from: F64, to: F64, part: F64) -> F64 { from + (to - from) * part }
