// The rumor that begins with a molehill.
import ../rules/rumor { Telling }

// What each teller adds to the story.
pub type Detail =
  | daisy
  | flag
  | goats
  | cable_car
  | yeti
  | observatory
  | moon
  | steam
  | geysers
  | eruption
  | dragon
  | hermit
  | castle
  | kingdom
  | hole
  | mine
  | railway
  | exchange
  | mole
  | works
  | pyramids

// What the lie calls out at each stage. At the bakery, it owns up.
pub const calls: List<Text> = [
  "All right. I made it up. It was a molehill.",
  "It comes up to my hat, and I'm on a bicycle.",
  "I had to get off and push.",
  "I'd say more, but the air is so thin.",
  "And that's only the part above the ground.",
]

pub const story: List<Telling> = [
  Telling {
    stage: 0,
    adds: :molehill(:daisy),
    title: "A molehill",
    hearsay: "Mind the molehill.",
    teller: "the baker",
    note: "Molehill. No change.",
  },
  Telling {
    stage: 1,
    adds: :molehill(:flag),
    title: "A mound with a flag on it",
    hearsay: "Somebody's been to the top.",
    teller: "a customer",
    note: "Molehill.",
  },
  Telling {
    stage: 2,
    adds: :molehill(:goats),
    title: "A hill with goats",
    hearsay: "They make their own cheese.",
    teller: "the grocer",
    note: "Molehill. Goats removed.",
  },
  Telling {
    stage: 3,
    adds: :molehill(:cable_car),
    title: "An alp with a cable car",
    hearsay: "My ears popped.",
    teller: "the dentist",
    note: "Molehill. Walk up.",
  },
  Telling {
    stage: 4,
    adds: :molehill(:yeti),
    title: "A mountain range with a yeti",
    hearsay: "We found an enormous footprint.",
    teller: "a mountaineer",
    note: "Molehill. The baker's boot.",
  },
  Telling {
    stage: 3,
    adds: :molehill(:observatory),
    title: "A peak with an observatory",
    hearsay: "It's above most of the air.",
    teller: "a schoolteacher",
    note: "Molehill. Below most of it.",
  },
  Telling {
    stage: 4,
    adds: :molehill(:moon),
    title: "A summit that has snagged the moon",
    hearsay: "The tides will be late.",
    teller: "the Astronomer Royal",
    note: "Molehill. Moon released.",
  },
  Telling {
    stage: 1,
    adds: :molehill(:steam),
    title: "A mound that steams",
    hearsay: "It was warm to the touch.",
    teller: "a small boy",
    note: "Molehill. Cold morning.",
  },
  Telling {
    stage: 2,
    adds: :molehill(:geysers),
    title: "A hill with hot springs",
    hearsay: "It did wonders for my knee.",
    teller: "the chemist",
    note: "Molehill. See a doctor.",
  },
  Telling {
    stage: 3,
    adds: :molehill(:eruption),
    title: "An active volcano",
    hearsay: "We had to bring the washing in.",
    teller: "a neighbor",
    note: "Molehill. Dormant.",
  },
  Telling {
    stage: 4,
    adds: :molehill(:dragon),
    title: "A volcano with a dragon",
    hearsay: "What did you think was heating it?",
    teller: "the fire chief",
    note: "Molehill. Mole.",
  },
  Telling {
    stage: 2,
    adds: :molehill(:hermit),
    title: "A hill with a hermit",
    hearsay: "That'll be his kettle.",
    teller: "the milkman",
    note: "Molehill. Nobody home.",
  },
  Telling {
    stage: 3,
    adds: :molehill(:castle),
    title: "A crag with a castle",
    hearsay: "He's a count, apparently.",
    teller: "the hairdresser",
    note: "Molehill. Title forfeit.",
  },
  Telling {
    stage: 4,
    adds: :molehill(:kingdom),
    title: "A mountain kingdom",
    hearsay: "You'll need a visa.",
    teller: "a consul",
    note: "Molehill. Borders reopened.",
  },
  Telling {
    stage: 1,
    adds: :molehill(:hole),
    title: "A mound with a hole in it",
    hearsay: "It goes a long way down.",
    teller: "the florist",
    note: "Molehill. Usual hole.",
  },
  Telling {
    stage: 2,
    adds: :molehill(:mine),
    title: "A hill with a gold mine",
    hearsay: "Nobody digs for nothing.",
    teller: "the jeweler",
    note: "Molehill. Assay: soil.",
  },
  Telling {
    stage: 3,
    adds: :molehill(:railway),
    title: "A mountain with a railway",
    hearsay: "They shift it by the trainload.",
    teller: "the postman",
    note: "Molehill. All trains canceled.",
  },
  Telling {
    stage: 4,
    adds: :molehill(:exchange),
    title: "A range with a financial district",
    hearsay: "It can only go up.",
    teller: "an investor",
    note: "Molehill. Market corrected.",
  },
  Telling {
    stage: 2,
    adds: :molehill(:mole),
    title: "A hill with a very large mole",
    hearsay: "Think of the size of the mole.",
    teller: "a gardener",
    note: "Molehill. Standard mole.",
  },
  Telling {
    stage: 3,
    adds: :molehill(:works),
    title: "A mountain, still under construction",
    hearsay: "They work in shifts.",
    teller: "a foreman",
    note: "Molehill. Work complete.",
  },
  Telling {
    stage: 4,
    adds: :molehill(:pyramids),
    title: "The Valley of the Mole Kings",
    hearsay: "The Ninth Dynasty, I should say.",
    teller: "a professor",
    note: "Molehill. Dates from Tuesday.",
  },
]
