import ./art/picture { Picture }
import ./rules/kitchen { Kitchen }
import ./rules/plan
import ./scene/scene

const sample = Kitchen(plan.read("_P___ ____B X_ct_ __uX_ __X__") else panic("that isn't a plan"))

view Page() {
  <main class="flow narrow">
    <h1>"Cats, Toast and Gravity"</h1>
    <Picture scene={scene.still(sample)}/>
  </main>
}
