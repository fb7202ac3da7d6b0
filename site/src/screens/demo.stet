// A kitchen that plays itself, to show what the game is before anyone has read a word.
import icons { Icon }
import ../art/picture { Picture }
import ../rules/kitchen { Kitchen }
import ../rules/plan
import ../rules/spot { Turn }
import ../scene/film
import ../scene/projector { projector }
import ../scene/scene

// It isn't one of the levels, so it gives nothing away.
const start = Kitchen(plan.read("__B__ __Xc_ X__u_ P__ct ___XB") else panic("that isn't a plan"))
const route: List<Turn> = [:left, :right, :right, :left, :left, :left, :left]

pub view Demo() {
  var kitchen = start
  var turns_made = 0
  var is_playing = not Window.matches_media("(prefers-reduced-motion: reduce)")

  live reel = projector()

  fn advance() {
    if route.get(@turns_made) is some(turn) {
      @reel.show(film.of_turn(@kitchen, turn))
      @kitchen = @kitchen.turned(turn)
      @turns_made += 1
    } else {
      @kitchen = start
      @turns_made = 0
    }
  }

  task perform {
    run while @is_playing and not @reel.is_running

    loop {
      await sleep(if @turns_made == route.size { 2500ms } else { 900ms })
      advance()
    }
  }

  <div class="demo" class.paused={not @is_playing}>
    <Picture scene={@reel.scene else scene.still(@kitchen)}/>
    <button
      class="icon"
      aria-label={if @is_playing { "Pause the demo" } else { "Run the demo" }}
      on.click={@is_playing = not @is_playing}
    >
      <Icon name={if @is_playing { icons.pause } else { icons.play }}/>
    </button>
  </div>
}
