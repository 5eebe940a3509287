// The rumor that begins with a puddle.
import ../rules/rumor { Telling }

// What each teller adds to the story.
pub type Detail =
  | leaf
  | rowboat
  | ferry
  | lighthouse
  | navy
  | bridge
  | oil_field
  | fin
  | serpent
  | whale
  | kraken
  | spire
  | temple
  | atlantis
  | duck
  | penguins
  | icebergs
  | pole
  | island
  | pirates
  | archipelago

// What the lie calls out at each stage. At the bakery, it owns up.
pub const calls: List<Text> = [
  "All right. I made it up. It was a puddle.",
  "It's a pond at the very least. Feel my sock.",
  "I only said that you couldn't jump it.",
  "It has tides now. I've seen the tables.",
  "And this is it in a dry year.",
]

pub const story: List<Telling> = [
  Telling {
    stage: 0,
    adds: :puddle(:leaf),
    title: "A puddle",
    hearsay: "Mind the puddle.",
    teller: "the baker",
    note: "Puddle. No change.",
  },
  Telling {
    stage: 1,
    adds: :puddle(:rowboat),
    title: "A pond with a rowboat",
    hearsay: "You could row across it.",
    teller: "a customer",
    note: "Puddle.",
  },
  Telling {
    stage: 2,
    adds: :puddle(:ferry),
    title: "A lake with a ferry",
    hearsay: "The ferry goes on the hour.",
    teller: "the postman",
    note: "Puddle. The ferry was a leaf.",
  },
  Telling {
    stage: 3,
    adds: :puddle(:lighthouse),
    title: "A great lake with a lighthouse",
    hearsay: "You can't see the other side.",
    teller: "the optician",
    note: "Puddle. Other side located.",
  },
  Telling {
    stage: 4,
    adds: :puddle(:navy),
    title: "An inland sea with a navy",
    hearsay: "Well, somebody has to defend it.",
    teller: "a retired admiral",
    note: "Puddle. Navy stood down.",
  },
  Telling {
    stage: 3,
    adds: :puddle(:bridge),
    title: "A strait with a toll bridge",
    hearsay: "It's quicker by the new bridge.",
    teller: "a taxi driver",
    note: "Puddle. Step over it.",
  },
  Telling {
    stage: 4,
    adds: :puddle(:oil_field),
    title: "A gulf with an oil field",
    hearsay: "We're all going to be rich.",
    teller: "an investor",
    note: "Puddle. Slight sheen.",
  },
  Telling {
    stage: 1,
    adds: :puddle(:fin),
    title: "A pond with something in it",
    hearsay: "I saw it move.",
    teller: "a small boy",
    note: "Puddle. Nothing in it.",
  },
  Telling {
    stage: 2,
    adds: :puddle(:serpent),
    title: "A loch with a monster",
    hearsay: "I have a blurred photograph.",
    teller: "the chemist",
    note: "Puddle. Worm.",
  },
  Telling {
    stage: 3,
    adds: :puddle(:whale),
    title: "A sound with whales",
    hearsay: "It has to eat something.",
    teller: "the fishmonger",
    note: "Puddle. Whales would not fit.",
  },
  Telling {
    stage: 4,
    adds: :puddle(:kraken),
    title: "An abyss with a kraken",
    hearsay: "It took the whole ship.",
    teller: "the only survivor",
    note: "Puddle. Same worm.",
  },
  Telling {
    stage: 2,
    adds: :puddle(:spire),
    title: "A mere with a drowned church",
    hearsay: "You can hear the bells at night.",
    teller: "the organist",
    note: "Puddle. That was my bell.",
  },
  Telling {
    stage: 3,
    adds: :puddle(:temple),
    title: "A lagoon with ruins",
    hearsay: "The temple is older, of course.",
    teller: "a historian",
    note: "Puddle. Dates from Tuesday.",
  },
  Telling {
    stage: 4,
    adds: :puddle(:atlantis),
    title: "Atlantis",
    hearsay: "Plato mentions the bakery.",
    teller: "a professor",
    note: "Puddle. He does not.",
  },
  Telling {
    stage: 1,
    adds: :puddle(:duck),
    title: "A pond with a duck",
    hearsay: "There's a duck on it already.",
    teller: "the florist",
    note: "Puddle. No duck.",
  },
  Telling {
    stage: 2,
    adds: :puddle(:penguins),
    title: "A cold lake with penguins",
    hearsay: "Black and white ducks, upright.",
    teller: "the milkman",
    note: "Puddle. Still no duck.",
  },
  Telling {
    stage: 3,
    adds: :puddle(:icebergs),
    title: "A fjord with icebergs",
    hearsay: "And that's only the tip.",
    teller: "the ice cream man",
    note: "Puddle. That was all of it.",
  },
  Telling {
    stage: 4,
    adds: :puddle(:pole),
    title: "The Arctic Ocean",
    hearsay: "We lost two men by the bus stop.",
    teller: "an explorer",
    note: "Puddle. They caught the bus.",
  },
  Telling {
    stage: 2,
    adds: :puddle(:island),
    title: "A lake with an island",
    hearsay: "The duck has its own island.",
    teller: "an estate agent",
    note: "Puddle. Pebble.",
  },
  Telling {
    stage: 3,
    adds: :puddle(:pirates),
    title: "A bay with pirates",
    hearsay: "Something is buried there.",
    teller: "the publican",
    note: "Puddle. Bottle cap recovered.",
  },
  Telling {
    stage: 4,
    adds: :puddle(:archipelago),
    title: "The South Seas",
    hearsay: "We've booked two weeks in June.",
    teller: "a travel agent",
    note: "Puddle. Dry by June.",
  },
]
