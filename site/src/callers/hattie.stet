// Six rooms off one corridor, and a radio in every one.
import ../rules/caller { Caller, Outfit }
import ../rules/geometry { point, rect }
import ../rules/house { House, Room, doorway, piece, radio }
import ../rules/script { Script }

pub const hattie = Caller {
  name: "Hattie",
  tip: "Sound pours straight out of a doorway, and fades round the corner. Rest between the doors.",
  pitch: 172.0,
  outfit: Outfit { gown: "#1f9bb5", hair: "#8e8e96", skin: "#99643f" },
  par_seconds: 28,
  house: boarding_house,
  script: words,
}

const words = Script {
  greeting: "Hattie, how many radios?",
  ramble: [
    "They aren't mine. I take in lodgers.",
    "I told them all I'd be on tonight.",
    "Only me, Mister Pike! Don't get up.",
    "Is that a hot plate? We'll speak later.",
    "Coming through! I hope you're decent.",
    "Three weeks behind, and he buys a radiogram.",
  ],
  question: "Now. How do I get people to listen to me?",
  answer: "I'd say you've cracked it, Hattie.",
}

const boarding_house = House {
  start: point(140.0, 475.0),
  rooms: [
    Room { area: rect(50.0, 360.0, 1450.0, 590.0), flooring: :parquet },
    Room { area: rect(50.0, 50.0, 520.0, 360.0), flooring: :oak },
    Room { area: rect(520.0, 50.0, 980.0, 360.0), flooring: :tiles },
    Room { area: rect(980.0, 50.0, 1450.0, 360.0), flooring: :oak },
    Room { area: rect(50.0, 590.0, 520.0, 900.0), flooring: :checks },
    Room { area: rect(520.0, 590.0, 1040.0, 900.0), flooring: :oak },
    Room { area: rect(1040.0, 590.0, 1450.0, 900.0), flooring: :parquet },
  ],
  doorways: [
    doorway(470.0, 360.0, :west, door: 80.0),
    doorway(790.0, 360.0, :east, door: -60.0),
    doorway(1060.0, 360.0, :east, door: -85.0),
    doorway(280.0, 590.0, :east, door: 55.0),
    doorway(520.0, 700.0, :south),
    doorway(840.0, 590.0, :east),
    doorway(1120.0, 590.0, :east, door: 30.0),
  ],
  furniture: [
    piece(:bed, rect(58.0, 190.0, 280.0, 340.0), facing: :east),
    piece(:bath, rect(528.0, 90.0, 630.0, 320.0), facing: :east),
    piece(:bed, rect(1292.0, 58.0, 1442.0, 280.0)),
    piece(:counter, rect(58.0, 598.0, 128.0, 892.0), facing: :east),
    piece(:dining_table, rect(560.0, 604.0, 780.0, 690.0)),
    piece(:sofa, rect(1352.0, 630.0, 1442.0, 870.0), facing: :west),
    piece(:bookcase, rect(560.0, 368.0, 720.0, 412.0)),
    piece(:plant, rect(66.0, 66.0, 126.0, 126.0)),
  ],
  rugs: [rect(540.0, 440.0, 740.0, 555.0)],
  radios: [
    radio("Mr. Pike's", :cathedral, point(250.0, 110.0), point(375.0, 180.0)),
    radio("Kitchen", :transistor, point(220.0, 858.0), point(350.0, 790.0)),
    radio("Dining room", :radiogram, point(970.0, 848.0), point(850.0, 770.0)),
    radio("Bathroom", :transistor, point(730.0, 105.0), point(860.0, 175.0)),
    radio("The Major's", :radiogram, point(1060.0, 105.0), point(1170.0, 190.0)),
    radio("Landing", :cathedral, point(1398.0, 480.0), point(1280.0, 470.0)),
    radio("Lounge", :cathedral, point(1100.0, 856.0), point(1220.0, 780.0)),
  ],
}
