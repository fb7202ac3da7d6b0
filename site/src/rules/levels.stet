// The kitchens that come with the game, in the order that they're played.
import ./kitchen { Kitchen }
import ./plan

pub table Meal | title: Str  | blurb: Str {
  breakfast    | "Breakfast" | "Which way is down?"
  lunch        | "Lunch"     | "Things to stand on in mid-air."
}

// The id names the level in its address and in saved scores, so it mustn't change. Par is the
// fewest turns that win.
pub data Level { key id: Text, meal: Meal, title: Text, par: Int, plan: Text, tip: Text }

pub fn Level.kitchen(self) -> Kitchen {
  Kitchen(plan.read(@plan) else panic("a level's plan can't be read"))
}

pub const all: List<Level> = [
  Level {
    id: "feet-first",
    meal: :breakfast,
    title: "Feet First",
    par: 3,
    tip: "Turn the kitchen, and the cat falls. Drop it into the basket.",
    plan: """
      ____
      ____
      _c_X
      _X_B
      """,
  },
  Level {
    id: "butter-side-down",
    meal: :breakfast,
    title: "Butter Side Down",
    par: 3,
    tip: "Get the toast to the plate. Counters wipe clean, but it must never land on the checkered floor.",
    plan: """
      t__X
      X__P
      __X_
      ____
      """,
  },
  Level {
    id: "perpetual-motion",
    meal: :breakfast,
    title: "Perpetual Motion",
    par: 5,
    tip: "Drop the toast on the cat, and neither can land. To part them, drop the fork on them.",
    plan: """
      _PX__
      ___B_
      X_c_t
      __u_X
      __X__
      """,
  },
  Level {
    id: "two-of-a-kind",
    meal: :breakfast,
    title: "Two of a Kind",
    par: 6,
    tip: "A basket takes one cat, and any cat will do. Once it's full, it's a shelf.",
    plan: """
      _____
      ___cX
      X__c_
      B__X_
      ___B_
      """,
  },
  Level {
    id: "soft-landing",
    meal: :breakfast,
    title: "Soft Landing",
    par: 5,
    tip: "Toast can land on anything but the floor. Even a fork.",
    plan: """
      ___X_
      _u__P
      _X___
      X__tX
      _X_X_
      """,
  },
  Level {
    id: "stepping-stone",
    meal: :breakfast,
    title: "Stepping Stone",
    par: 7,
    tip: "A hovering pair is a platform. A fork that's already touching it only rests there.",
    plan: """
      _____
      ____X
      X___u
      P_c_t
      B_X_X
      """,
  },
  Level {
    id: "table-for-two",
    meal: :lunch,
    title: "Table for Two",
    par: 6,
    tip: "There's no fork in this kitchen, so a pair would be for life.",
    plan: """
      _____
      _____
      XcXP_
      Xt__X
      _X_B_
      """,
  },
  Level {
    id: "piggyback",
    meal: :lunch,
    title: "Piggyback",
    par: 7,
    tip: "One cat can hover while the other climbs on top.",
    plan: """
      _X___
      _____
      ctB__
      cu_P_
      XX_B_
      """,
  },
  Level {
    id: "the-long-way-round",
    meal: :lunch,
    title: "The Long Way Round",
    par: 8,
    tip: "When a pair is knocked apart, the cat leaps up and the toast falls first.",
    plan: """
      ______
      ____X_
      _____B
      Xu__X_
      _tc_P_
      _XX___
      """,
  },
  Level {
    id: "second-helping",
    meal: :lunch,
    title: "Second Helping",
    par: 8,
    tip: "Two slices, and only one cat to wear them.",
    plan: """
      __P__
      _____
      X_ctB
      XtuX_
      _XP__
      """,
  },
  Level {
    id: "cutlery-drawer",
    meal: :lunch,
    title: "Cutlery Drawer",
    par: 10,
    tip: "A spoon knocks just as hard as a fork.",
    plan: """
      __X___
      ____X_
      X_t___
      __uX_X
      _uc___
      BPX___
      """,
  },
  Level {
    id: "copycat",
    meal: :lunch,
    title: "Copycat",
    par: 10,
    tip: "A pair is in no danger of buttering anything. Take your time.",
    plan: """
      __B__
      Xt_B_
      _X___
      X__uX
      _c_cP
      """,
  },
]
