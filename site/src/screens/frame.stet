// What every screen has around it. Each screen draws its own frame, so that a key handler that it
// passes in still hears keys while the focus is in the bar.
import icons { Icon }
import ../art/thing { Badge }
import ../keeper
import ../saved
import ../sound
import ./help { Help }

pub view Frame(children: view(), ...div) {
  var shows_help = false

  <div class="frame" ...>
    <header class="bar">
      <a class="logo" href="/"><Badge square={:pair(0, 0)}/><span>"All kitchens"</span></a>
      <a class="button ghost" href="/workshop">
        <Icon name={icons.hammer}/><span class="label">"Workshop"</span>
      </a>
      <button class="ghost" on.click={@shows_help = true}>
        <Icon name={icons.circle_question_mark}/><span class="label">"How to play"</span>
      </button>
      <button
        class="ghost icon"
        aria-label="Sound"
        aria-pressed={not saved.is_muted}
        on.click={
          saved.toggle_sound()
          sound.wake()
        }
      >
        <Icon name={if saved.is_muted { icons.volume_x } else { icons.volume_2 }}/>
      </button>
    </header>
    children()
    if keeper.has_notice {
      <div class="notice">
        <p role="alert">"Your changes couldn't be saved on this device."</p>
        <button on.click={keeper.dismiss_notice()}>"Dismiss"</button>
      </div>
    }
    if @shows_help { <Help on.close={@shows_help = false}/> }
  </div>
}

pub view NotFound(reason: Str = "The link may have been cut short.") {
  <title>"No such kitchen"</title>
  <Frame>
    <main class="flow narrow">
      <h1>"There's no kitchen here"</h1>
      <p>"{reason} " <a href="/">"See all the kitchens."</a></p>
    </main>
  </Frame>
}
