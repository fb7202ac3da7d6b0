// Each screen's file gives its own address.
import ./keeper
import ./screens/frame { NotFound }
import ./screens/home
import ./screens/level
import ./screens/shared
import ./screens/workshop
import ./sound { Speaker, WebAudio }

with Speaker = WebAudio {}

// No screen can make a noise except by `play`, which minds the Sound switch.
claim never uses Speaker.sound except [sound.play]

// Nothing is saved except by a keeper, which reports each refusal.
claim never uses Storage.set except [keeper.write]

view Elsewhere() at else { <NotFound/> }
