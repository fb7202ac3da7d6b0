// Each screen's file gives its own address.
import ./screens/frame { NotFound }
import ./screens/home
import ./screens/level
import ./screens/shared
import ./screens/workshop

view Elsewhere() at else { <NotFound/> }
