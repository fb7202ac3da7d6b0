// The addresses that the tests of saving play at.
import ../rules/draft
import ../rules/kitchen { Kitchen }
import ../rules/levels

pub const stepping_stone = "/kitchens/stepping-stone"
pub const feet_first = "/kitchens/feet-first"
pub const homemade = "/homemade/ooB-ooo-coo"
pub const other_homemade = "/homemade/ooo-oBo-coo"

pub fn start_at(address: Str) -> Kitchen {
  if address.strip_prefix("/homemade/") is some(code) {
    return Kitchen(draft.grid_from_code(code) else panic("that isn't a code"))
  }

  level = levels.all.first_where(level => address == "/kitchens/{level.id}")
    else panic("that isn't a level")
  level.kitchen()
}
