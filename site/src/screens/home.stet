// The front door.
import ../rules/levels
import ../rules/progress { most_stars }
import ../saved
import ./demo { Demo }
import ./frame { Frame }
import ./menu { Menu }

pub view Home() at "/" {
  <title>"Cats, Toast and Gravity"</title>
  <Frame>
    <main class="home">
      <section class="hero">
        <div class="pitch">
          <h1>"Cats, Toast and Gravity"</h1>
          <p>
            "Cats always land on their feet. Toast always lands butter side down. "
            <strong>"So a cat wearing toast can't land at all."</strong>
          </p>
          <p>
            "Turn the kitchen over until every cat is in a basket and every slice is on a plate."
          </p>
          <Invitation/>
        </div>
        <Demo/>
      </section>
      <Menu/>
      <section class="afters">
        <h2>"Still hungry?"</h2>
        <p>
          "Lay out a kitchen of your own, find out whether it can be won, and send it to a friend."
        </p>
        <a class="button" href="/workshop">"Build a kitchen"</a>
      </section>
    </main>
  </Frame>
}

view Invitation() {
  live stars = saved.progress.total_stars()

  <div class="invitation">
    if saved.progress.first_unwon() is some(level) {
      <a class="button primary" href="/kitchens/{level.id}">
        if @stars == 0 { "Play" } else { "Next up: {level.title}" }
      </a>
    } else {
      <strong>"Every kitchen is spotless!"</strong>
    }
    if @stars > 0 {
      <span class="total">"{@stars} of {levels.all.size * most_stars} stars"</span>
    }
  </div>
}
