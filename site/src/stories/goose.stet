// The rumor that begins with a slightly large goose.
import ../rules/rumor { Telling }

// What each teller adds to the story.
pub type Detail =
  | bun
  | saddle
  | howdah
  | village
  | city
  | airfield
  | rocket
  | postman
  | cordon
  | army
  | heads
  | honk
  | windmills
  | weather
  | egg
  | gold
  | bank
  | exchange
  | followers
  | mayor
  | emperor

// What the lie calls out at each stage. At the bakery, it owns up.
pub const calls: List<Text> = [
  "All right. I made it up. It was only a goose.",
  "It was bigger before you came. It's crouching.",
  "I measured it myself, from a safe distance.",
  "And I'm told that it's only a gosling.",
  "You should see the gander.",
]

pub const story: List<Telling> = [
  Telling {
    stage: 0,
    adds: :goose(:bun),
    title: "A slightly large goose",
    hearsay: "That's a fair-sized goose.",
    teller: "the baker",
    note: "Goose. No change.",
  },
  Telling {
    stage: 1,
    adds: :goose(:saddle),
    title: "A goose the size of a pony",
    hearsay: "You could put a saddle on it.",
    teller: "a customer",
    note: "Goose.",
  },
  Telling {
    stage: 2,
    adds: :goose(:howdah),
    title: "A goose that takes passengers",
    hearsay: "It stops outside the library.",
    teller: "a commuter",
    note: "Goose. Not in service.",
  },
  Telling {
    stage: 3,
    adds: :goose(:village),
    title: "A goose with a village on it",
    hearsay: "My sister has moved there.",
    teller: "an estate agent",
    note: "Goose. Uninhabited.",
  },
  Telling {
    stage: 4,
    adds: :goose(:city),
    title: "A metropolitan goose",
    hearsay: "The neck is very sought after.",
    teller: "a developer",
    note: "Goose. Permission refused.",
  },
  Telling {
    stage: 3,
    adds: :goose(:airfield),
    title: "A goose with its own airfield",
    hearsay: "It does Lisbon twice a week.",
    teller: "a travel agent",
    note: "Goose. Mostly walks.",
  },
  Telling {
    stage: 4,
    adds: :goose(:rocket),
    title: "The goose space program",
    hearsay: "It migrates to the moon.",
    teller: "the Astronomer Royal",
    note: "Goose. Launch scrubbed.",
  },
  Telling {
    stage: 1,
    adds: :goose(:postman),
    title: "A goose that chased the postman",
    hearsay: "It looked me in the eye. Downward.",
    teller: "the postman",
    note: "Goose. It wanted the bun.",
  },
  Telling {
    stage: 2,
    adds: :goose(:cordon),
    title: "A goose under police cordon",
    hearsay: "Kindly keep well back.",
    teller: "a constable",
    note: "Goose. Nothing to see.",
  },
  Telling {
    stage: 3,
    adds: :goose(:army),
    title: "A goose at war",
    hearsay: "It has taken the allotments.",
    teller: "a colonel",
    note: "Goose. Ceasefire.",
  },
  Telling {
    stage: 4,
    adds: :goose(:heads),
    title: "A goose with three heads",
    hearsay: "And each is angrier than the last.",
    teller: "the only survivor",
    note: "Goose. Heads counted.",
  },
  Telling {
    stage: 2,
    adds: :goose(:honk),
    title: "A goose that breaks windows",
    hearsay: "One honk, and my greenhouse went.",
    teller: "a gardener",
    note: "Goose. Ordinary honk.",
  },
  Telling {
    stage: 3,
    adds: :goose(:windmills),
    title: "A goose that drives the windmills",
    hearsay: "One flap grinds a week's flour.",
    teller: "the miller",
    note: "Goose. Light draft.",
  },
  Telling {
    stage: 4,
    adds: :goose(:weather),
    title: "A goose with its own weather",
    hearsay: "Goose, becoming cyclonic later.",
    teller: "the shipping forecast",
    note: "Goose. Bright spells.",
  },
  Telling {
    stage: 1,
    adds: :goose(:egg),
    title: "A goose with an enormous egg",
    hearsay: "It would do the whole street.",
    teller: "the grocer",
    note: "Goose. Egg, one, medium.",
  },
  Telling {
    stage: 2,
    adds: :goose(:gold),
    title: "A goose that lays gold",
    hearsay: "It clanked when it landed.",
    teller: "the jeweler",
    note: "Goose. Assay: yolk.",
  },
  Telling {
    stage: 3,
    adds: :goose(:bank),
    title: "A goose with its own bank",
    hearsay: "We have our mortgage with it.",
    teller: "a newlywed",
    note: "Goose. Account closed.",
  },
  Telling {
    stage: 4,
    adds: :goose(:exchange),
    title: "The goose standard",
    hearsay: "It's too big to fail.",
    teller: "an economist",
    note: "Goose. Only slightly.",
  },
  Telling {
    stage: 2,
    adds: :goose(:followers),
    title: "A goose with a following",
    hearsay: "The others all look up to it.",
    teller: "the florist",
    note: "Goose. By two inches.",
  },
  Telling {
    stage: 3,
    adds: :goose(:mayor),
    title: "A goose that has been elected mayor",
    hearsay: "It says what we're all thinking.",
    teller: "a taxi driver",
    note: "Goose. Recount.",
  },
  Telling {
    stage: 4,
    adds: :goose(:emperor),
    title: "The Goose Emperor",
    hearsay: "Long may it honk.",
    teller: "the Lord Chamberlain",
    note: "Goose. Abdicated.",
  },
]
