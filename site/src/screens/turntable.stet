// Lets a mouse or a finger take hold of the kitchen and twist it.
import math { pi }
import extra/gestures
import ../art/picture { Picture }
import ../rules/spot { Turn }
import ../scene/scene { Scene }

const degrees_to_turn = 15.0
const most_degrees = 60.0

// `degrees` is how far the kitchen was twisted, and `turn` is none if that wasn't far enough.
pub data Release { degrees: F64, turn: Turn? }

pub view Turntable(scene: Scene, is_locked: Bool, on.release: Release) {
  var pointers = gestures.Pointers.new()
  var twist = 0.0

  fn drag(event: PointerEvent) {
    motion = @pointers.move(event) else return
    if is_locked or motion.pointer_count > 1 { return }
    @twist = (@twist + degrees_swept(motion, event.width / 2.0)).clamp(-most_degrees, most_degrees)
  }

  fn let_go(turn: Turn?) {
    if @twist == 0.0 { return }
    on.release(Release { degrees: @twist, turn })
    @twist = 0.0
  }

  // A mouse's release can go to something else, such as a menu, and then all that the page hears is
  // that it has lost the pointer. A finger is always either lifted or canceled.
  fn abandon(event: PointerEvent) {
    @pointers.cancel(event)
    let_go(none)
  }

  <div
    class="turntable"
    class.locked={is_locked}
    on.pointerdown={if event.button == 0 { @pointers.press(event) }}
    on.pointermove={drag(event)}
    on.pointerup={
      @pointers.lift(event)
      if @pointers.count() == 0 { let_go(turn_for(@twist)) }
    }
    on.pointercancel={abandon(event)}
    on.lostpointercapture={if not event.touch { abandon(event) }}
  >
    <Picture scene={scene.twisted(@twist)}/>
  </div>
}

fn turn_for(twist: F64) -> Turn? {
  if twist.abs() < degrees_to_turn { none } else if twist > 0.0 { :right } else { :left }
}

// The angle that a drag makes about the middle. Close to the middle a tiny drag would make a huge
// one, so there it counts for less.
fn degrees_swept(motion: gestures.Motion, radius: F64) -> F64 {
  (x, y) = (motion.x - radius, motion.y - radius)
  distance_squared = max(x * x + y * y, radius * radius / 4.0)
  (x * motion.dy - y * motion.dx) / distance_squared * 180.0 / pi
}
