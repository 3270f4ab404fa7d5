// A bungalow with one radio to a room, for learning to slide.
import ../rules/caller { Caller, Outfit }
import ../rules/geometry { point, rect }
import ../rules/house { House, Room, doorway, piece, radio }
import ../rules/script { Script }

pub const doris = Caller {
  name: "Doris",
  tip: "Slide her over every green switch before her echo becomes a howl. Socks have no brakes!",
  pitch: 235.0,
  outfit: Outfit { gown: "#3f7fd9", hair: "#d9d4e6", skin: "#f8cfae" },
  par_seconds: 15,
  house: bungalow,
  script: words,
}

const words = Script {
  greeting: "Doris, turn your radio down!",
  ramble: [
    "Hello? Am I on? Oh, is that me?",
    "I do sound like my sister.",
    "Who is that woman? She keeps interrupting.",
    "Long time listener, you know. In every room.",
    "Hold on, dear, I've only just done the floors.",
  ],
  question: "There. Now, should I be talking to my tomatoes?",
  answer: "I think they've heard you, Doris.",
}

const bungalow = House {
  start: point(400.0, 740.0),
  rooms: [
    Room { area: rect(50.0, 500.0, 600.0, 900.0), flooring: :parquet },
    Room { area: rect(50.0, 50.0, 600.0, 500.0), flooring: :checks },
    Room { area: rect(600.0, 50.0, 1450.0, 420.0), flooring: :oak },
    Room { area: rect(600.0, 420.0, 1450.0, 900.0), flooring: :parquet },
  ],
  doorways: [
    doorway(330.0, 500.0, :east),
    doorway(600.0, 210.0, :south, door: 0.0),
    doorway(780.0, 420.0, :east, door: 60.0),
    doorway(600.0, 640.0, :south, door: -70.0),
  ],
  furniture: [
    piece(:counter, rect(58.0, 58.0, 130.0, 400.0), facing: :east),
    piece(:plant, rect(520.0, 66.0, 584.0, 130.0)),
    piece(:bed, rect(1170.0, 58.0, 1360.0, 290.0)),
    piece(:bookcase, rect(640.0, 58.0, 860.0, 108.0)),
    piece(:sofa, rect(900.0, 800.0, 1160.0, 892.0), facing: :north),
    piece(:armchair, rect(1040.0, 520.0, 1130.0, 615.0), facing: :east),
    piece(:bookcase, rect(1180.0, 428.0, 1442.0, 478.0)),
    piece(:plant, rect(1366.0, 816.0, 1436.0, 886.0)),
    piece(:armchair, rect(62.0, 560.0, 152.0, 655.0), facing: :east),
    piece(:plant, rect(66.0, 820.0, 130.0, 884.0)),
  ],
  rugs: [rect(170.0, 670.0, 320.0, 840.0), rect(930.0, 160.0, 1150.0, 310.0)],
  radios: [
    radio("Kitchen", :transistor, point(300.0, 100.0), point(330.0, 220.0)),
    radio("Bedside", :transistor, point(1110.0, 100.0), point(1030.0, 230.0)),
    radio("Living room", :cathedral, point(1390.0, 660.0), point(1270.0, 700.0)),
  ],
}
