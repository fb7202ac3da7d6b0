// The screen for a kitchen that came in a link.
import ../rules/appraisal { appraise, remark }
import ../rules/draft { grid_from_code, usual_spelling }
import ../rules/grid { Grid }
import ../rules/kitchen { Kitchen }
import ../saved
import ./frame { NotFound }
import ./play { Play }

pub view SharedScreen(code: Text) at "/homemade/{code}" {
  if grid_from_code(code) is some(grid) {
    <Homemade code={usual_spelling(code)} grid={grid}/>
  } else {
    <NotFound/>
  }
}

view Homemade(code: Text, grid: Grid) {
  live appraisal = appraise(grid)

  if @appraisal.is_playable {
    <title>"A homemade kitchen · Cats, Toast and Gravity"</title>
    // A win here has no score, but is a chance to save any that the browser refused.
    <Play
      place={:homemade(code)}
      start={Kitchen(grid)}
      par={@appraisal.par()}
      on.win={saved.save_scores()}
    >
      view heading() {
        <p class="eyebrow">"From the workshop"</p>
        <h1>"A Homemade Kitchen"</h1>
        <p class="tip">
          "Cats to baskets, toast to plates, and no butter on the floor. {remark(@appraisal)}"
        </p>
      }
      view onward() {
        <a class="button primary" href="/" autofocus>"More kitchens"</a>
      }
    </Play>
  } else {
    <NotFound reason="This one isn't finished. {remark(@appraisal)}"/>
  }
}
