// Each screen's file gives its own address.
import ./screens/frame { Frame, NotFound }
import ./screens/home
import ./screens/level

view Elsewhere() at else in Frame { <NotFound/> }
