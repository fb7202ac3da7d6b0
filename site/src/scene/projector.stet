// Shows films one after another. A move is made at once and its film follows, so the game never
// waits for the picture, and a film that's cut short loses nothing.
import ./film { Film }
import ./shots { Cue }

pub helper projector(on.cue: Cue) {
  var films: List<Film> = []
  var elapsed = 0.0

  pub live is_running = not @films.is_empty()
  pub live has_turn_to_show = @films.any(film => film.is_a_turn())
  pub live scene = @films.first().map(film => film.scene_at(@elapsed))

  pub fn show(take film: Film) {
    if Window.matches_media("(prefers-reduced-motion: reduce)") {
      for cue in film.cues_at_once() { on.cue(cue) }
    } else {
      @films.push(film)
    }
  }

  pub fn cut() {
    @films = []
    @elapsed = 0.0
  }

  // The more films are waiting, the faster they run, so the picture catches up with quick fingers.
  fn advance(ms: F64) {
    film = @films.first() else return
    later = @elapsed + ms * F64(@films.size)
    for cue in film.cues_between(@elapsed, later) { on.cue(cue) }
    @elapsed = later
    if later >= film.ms() {
      _ = @films.remove(0)
      @elapsed = 0.0
    }
  }

  task roll {
    run while @is_running

    var last_frame = await Window.next_frame()
    loop {
      now = await Window.next_frame()

      // A hidden tab gets no frames, so a long gap counts as a short one.
      advance(min(now - last_frame, 100.0))
      last_frame = now
    }
  }
}
