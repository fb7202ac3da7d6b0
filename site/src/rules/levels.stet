// The kitchens that come with the game, in the order that they're played.
import ./kitchen { Kitchen }
import ./plan

pub table Meal | title: Str       | blurb: Str {
  breakfast    | "Breakfast"      | "Which way is down?"
  lunch        | "Lunch"          | "Things to stand on in mid-air."
  tea          | "Teatime"        | "More guests than chairs."
  midnight     | "Midnight Snack" | "Lights out, and mind the floor."
}

// The id names the level in its address and in saved scores, so it mustn't change. Par is the
// fewest turns that win.
pub data Level { key id: Text, meal: Meal, title: Text, par: Int, plan: Text, tip: Text }

pub fn Level.kitchen(self) -> Kitchen {
  Kitchen(plan.read(@plan) else panic("a level's plan can't be read"))
}

pub const all: List<Level> = [
  Level {
    id: "feet-first",
    meal: :breakfast,
    title: "Feet First",
    par: 3,
    tip: "Turn the kitchen, and the cat falls. Drop it into the basket.",
    plan: """
      ____
      ____
      _c_X
      _X_B
      """,
  },
  Level {
    id: "butter-side-down",
    meal: :breakfast,
    title: "Butter Side Down",
    par: 3,
    tip: "Get the toast to the plate. Counters wipe clean, but it must never land on the checkered floor.",
    plan: """
      t__X
      X__P
      __X_
      ____
      """,
  },
  Level {
    id: "perpetual-motion",
    meal: :breakfast,
    title: "Perpetual Motion",
    par: 5,
    tip: "Drop the toast on the cat, and neither can land. To part them, drop the fork on them.",
    plan: """
      _PX__
      ___B_
      X_c_t
      __u_X
      __X__
      """,
  },
  Level {
    id: "two-of-a-kind",
    meal: :breakfast,
    title: "Two of a Kind",
    par: 6,
    tip: "A basket takes one cat, and any cat will do. Once it's full, it's a shelf.",
    plan: """
      _____
      ___cX
      X__c_
      B__X_
      ___B_
      """,
  },
  Level {
    id: "soft-landing",
    meal: :breakfast,
    title: "Soft Landing",
    par: 5,
    tip: "Toast can land on anything but the floor. Even a fork.",
    plan: """
      ___X_
      _u__P
      _X___
      X__tX
      _X_X_
      """,
  },
  Level {
    id: "stepping-stone",
    meal: :breakfast,
    title: "Stepping Stone",
    par: 7,
    tip: "A hovering pair is a platform. A fork that's already touching it only rests there.",
    plan: """
      _____
      ____X
      X___u
      P_c_t
      B_X_X
      """,
  },
  Level {
    id: "table-for-two",
    meal: :lunch,
    title: "Table for Two",
    par: 6,
    tip: "There's no fork in this kitchen, so a pair would be for life.",
    plan: """
      _____
      _____
      XcXP_
      Xt__X
      _X_B_
      """,
  },
  Level {
    id: "piggyback",
    meal: :lunch,
    title: "Piggyback",
    par: 7,
    tip: "One cat can hover while the other climbs on top.",
    plan: """
      _X___
      _____
      ctB__
      cu_P_
      XX_B_
      """,
  },
  Level {
    id: "the-scenic-route",
    meal: :lunch,
    title: "The Scenic Route",
    par: 8,
    tip: "When a pair is knocked apart, the cat leaps up and the toast falls first.",
    plan: """
      ______
      ____X_
      _____B
      Xu__X_
      _tc_P_
      _XX___
      """,
  },
  Level {
    id: "second-helping",
    meal: :lunch,
    title: "Second Helping",
    par: 8,
    tip: "Two slices, and only one cat to wear them.",
    plan: """
      __P__
      _____
      X_ctB
      XtuX_
      _XP__
      """,
  },
  Level {
    id: "cutlery-drawer",
    meal: :lunch,
    title: "Cutlery Drawer",
    par: 10,
    tip: "A spoon knocks just as hard as a fork.",
    plan: """
      __X___
      ____X_
      X_t___
      __uX_X
      _uc___
      BPX___
      """,
  },
  Level {
    id: "copycat",
    meal: :lunch,
    title: "Copycat",
    par: 10,
    tip: "A pair is in no danger of buttering anything. Take your time.",
    plan: """
      __B__
      Xt_B_
      _X___
      X__uX
      _c_cP
      """,
  },
  Level {
    id: "double-booking",
    meal: :tea,
    title: "Double Booking",
    par: 9,
    tip: "Two cats and two slices. Who wears what is up to you.",
    plan: """
      _X__X_
      _P___X
      ____X_
      Buc_t_
      Btc_X_
      _XP___
      """,
  },
  Level {
    id: "toast-rack",
    meal: :tea,
    title: "Toast Rack",
    par: 11,
    tip: "Before each turn, look at where the toast will land.",
    plan: """
      ______
      ___PX_
      __Bt_X
      _P_u_X
      _Xtc__
      __XX__
      """,
  },
  Level {
    id: "cat-ladder",
    meal: :tea,
    title: "Cat Ladder",
    par: 12,
    tip: "A cat in a basket is there for good, so be sure that you've finished with it.",
    plan: """
      ______
      _X____
      __XX_B
      ______
      P_c_ct
      XXu_XB
      """,
  },
  Level {
    id: "spoon-fed",
    meal: :tea,
    title: "Spoon Fed",
    par: 12,
    tip: "A utensil can't knock a pair that something else is standing on.",
    plan: """
      __X___
      _c___X
      _PBP_B
      X___X_
      _Xt_ct
      __X_uu
      """,
  },
  Level {
    id: "mezzanine",
    meal: :tea,
    title: "Mezzanine",
    par: 13,
    tip: "Those baskets are a long way up. Build a halfway house.",
    plan: """
      B____X_
      X_P___B
      X__X___
      _X__u__
      _tc_c__
      _XX_X__
      __X___X
      """,
  },
  Level {
    id: "herding-cats",
    meal: :tea,
    title: "Herding Cats",
    par: 14,
    tip: "Three cats, and none of them wants to go where you do.",
    plan: """
      _PX___
      ______
      X__c_B
      c__ct_
      X_uXB_
      _XX__B
      """,
  },
  Level {
    id: "fridge-raid",
    meal: :midnight,
    title: "Fridge Raid",
    par: 15,
    tip: "Quietly, now. Undo is free, and nobody is counting those.",
    plan: """
      XB__X_
      c_X___
      P___X_
      _t_ctB
      _X_uX_
      _X_P__
      """,
  },
  Level {
    id: "club-sandwich",
    meal: :midnight,
    title: "Club Sandwich",
    par: 15,
    tip: "Three slices, one cat, and a great deal of floor.",
    plan: """
      t__X___
      X___B__
      _P___X_
      X_X____
      _tct__X
      _XXu__P
      ___X_PX
      """,
  },
  Level {
    id: "twin-engines",
    meal: :midnight,
    title: "Twin Engines",
    par: 16,
    tip: "One fork can part any number of pairs.",
    plan: """
      __X____
      _BBX___
      ____XX_
      Pu_ct__
      _P_cX__
      X__tX__
      _X_X_XX
      """,
  },
  Level {
    id: "full-house",
    meal: :midnight,
    title: "Full House",
    par: 17,
    tip: "Everyone is up, and everyone is hungry.",
    plan: """
      ____XB_
      _u____P
      _XtcXP_
      _XXXX_P
      XXu___B
      __Bt_ct
      ___XcXX
      """,
  },
  Level {
    id: "zoomies",
    meal: :midnight,
    title: "Zoomies",
    par: 18,
    tip: "It's three in the morning, and the cats have plans.",
    plan: """
      _B__X__
      X______
      X___PXX
      BtX_B__
      _u_cP__
      Xc_tX__
      _u_X__c
      """,
  },
  Level {
    id: "the-paradox",
    meal: :midnight,
    title: "The Paradox",
    par: 22,
    tip: "Physicists have given up on this kitchen. It can be done.",
    plan: """
      _XX____
      ___X___
      ___X___
      c_P_BXB
      Ptcu___
      _tXX__X
      _X__uX_
      """,
  },
]
