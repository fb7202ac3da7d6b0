// One picture of a kitchen. It says where everything is, and leaves how it looks to the art.
import ../rules/grid { Grid }
import ../rules/kitchen { Kitchen, is_buttering }
import ../rules/spot { Side, Spot }
import ../rules/square { Square }
import ../rules/step { Event }

pub data Scene {
  grid: Grid,
  floor: Side,

  // How far the room has turned clockwise, and how far the pieces have turned within it.
  degrees: F64,
  tilt: F64,

  // How many squares below its own each moving piece is.
  drops: Map<Spot, F64> = Map(),

  // What has just happened, and how far from 0 to 1 the sparks have flown.
  flashes: List<Event> = [],
  flash_age: F64 = 0.0,
}

// `x` and `y` are measured in squares from the middle of the room, before it's turned.
pub data Sprite {
  key id: Text,
  spot: Spot,
  square: Square,
  x: F64,
  y: F64,
  is_moving: Bool,
  is_splattered: Bool,
}

pub table degrees_of(floor: Side) -> F64 {
  :south => 0.0
  :east  => 90.0
  :north => 180.0
  :west  => 270.0
}

pub fn still(kitchen: Kitchen) -> Scene {
  degrees = degrees_of(kitchen.floor)
  Scene { grid: kitchen.grid, floor: kitchen.floor, degrees, tilt: -degrees }
}

// The scene with the room turned a little further, and the pieces still upright.
pub fn Scene.twisted(self, degrees: F64) -> Scene {
  Scene { ..self, degrees: @degrees + degrees, tilt: @tilt - degrees }
}

// A piece keeps its id and its place in the list as it moves, so its animations aren't restarted.
pub fn Scene.sprites(self) -> List<Sprite> {
  // Everything in the room is in the picture, and nothing else is.
  claim every spot: Spot {
    if @grid.at(spot) is not :empty | :wall {
      any sprite in result { sprite.spot == spot }
    }
  }

  claim every sprite in result {
    sprite.square == @grid.at(sprite.spot) and sprite.square is not :empty | :wall
  }

  spots = @grid.spots().filter(spot => @grid.at(spot) != :empty)
  spots.map(spot => @sprite_at(spot)).sorted_by(sprite => sprite.id)
}

pub fn Scene.sprite_at(self, spot: Spot) -> Sprite {
  square = @grid.at(spot)
  middle = F64(@grid.size - 1) / 2.0
  below = spot.toward(@floor)
  drop = @drops.get(spot) else 0.0
  Sprite {
    id: id_of(square, spot),
    spot,
    square,
    x: F64(spot.x) + F64(below.x - spot.x) * drop - middle,
    y: F64(spot.y) + F64(below.y - spot.y) * drop - middle,
    is_moving: @drops.has(spot),
    is_splattered: is_buttering(@grid, spot, @floor),
  }
}

// In order of their ids, the fittings come first, and so are drawn behind the pieces.
fn id_of(square: Square, spot: Spot) -> Text {
  match square {
    :loose(:cat(number)) => "piece-cat-{number}"
    :loose(:toast(number)) => "piece-toast-{number}"
    :loose(:utensil(number)) => "piece-utensil-{number}"
    :pair(cat, _) => "pair-{cat}"
    else => "fitting-{spot.x}-{spot.y}"
  }
}
