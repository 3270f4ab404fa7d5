// A long way round, through one door after another.
import ../rules/caller { Caller, Outfit }
import ../rules/geometry { point, rect }
import ../rules/house { House, Room, doorway, piece, radio }
import ../rules/script { Script }

pub const marge = Caller {
  name: "Marge",
  tip: "A shut door keeps the sound in. Once you've bumped one open, don't hang about.",
  pitch: 190.0,
  outfit: Outfit { gown: "#2fa37c", hair: "#c2572b", skin: "#fbd9bf" },
  par_seconds: 18,
  house: apartment,
  script: words,
}

const words = Script {
  greeting: "Marge, is that a radio?",
  ramble: [
    "What radio? Oh, those. They're for the cat.",
    "He likes the shipping forecast.",
    "I shut the doors because of the draft.",
    "Somebody on your end is repeating me.",
    "Move, Gerald. Gerald! Good boy.",
  ],
  question: "Right. I want to complain about my noisy neighbor.",
  answer: "She's on line three, Marge.",
}

const apartment = House {
  start: point(220.0, 260.0),
  rooms: [
    Room { area: rect(50.0, 50.0, 420.0, 470.0), flooring: :tiles },
    Room { area: rect(420.0, 50.0, 1000.0, 470.0), flooring: :parquet },
    Room { area: rect(1000.0, 50.0, 1450.0, 470.0), flooring: :checks },
    Room { area: rect(900.0, 470.0, 1450.0, 900.0), flooring: :tiles },
    Room { area: rect(50.0, 470.0, 900.0, 900.0), flooring: :oak },
  ],
  doorways: [
    doorway(420.0, 200.0, :south, door: -75.0),
    doorway(1000.0, 220.0, :south, door: 0.0),
    doorway(1340.0, 470.0, :west, door: -50.0),
    doorway(900.0, 600.0, :south, door: 0.0),
  ],
  furniture: [
    piece(:bookcase, rect(58.0, 58.0, 290.0, 106.0)),
    piece(:plant, rect(68.0, 388.0, 134.0, 454.0)),
    piece(:sofa, rect(590.0, 372.0, 840.0, 462.0), facing: :north),
    piece(:plant, rect(918.0, 66.0, 984.0, 132.0)),
    piece(:counter, rect(1008.0, 58.0, 1330.0, 128.0)),
    piece(:bath, rect(1200.0, 788.0, 1442.0, 892.0)),
    piece(:bed, rect(380.0, 660.0, 570.0, 892.0), facing: :north),
    piece(:bookcase, rect(480.0, 478.0, 740.0, 526.0)),
    piece(:armchair, rect(62.0, 484.0, 154.0, 576.0), facing: :east),
  ],
  rugs: [rect(1170.0, 170.0, 1330.0, 300.0), rect(180.0, 700.0, 350.0, 860.0)],
  radios: [
    radio("Parlor", :cathedral, point(700.0, 115.0), point(730.0, 245.0)),
    radio("Kitchen", :cathedral, point(1395.0, 170.0), point(1260.0, 240.0)),
    radio("Bathroom", :transistor, point(1130.0, 855.0), point(1140.0, 720.0)),
    radio("Gerald's", :cathedral, point(120.0, 650.0), point(260.0, 770.0)),
  ],
}
