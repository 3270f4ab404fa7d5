// One large room with nothing but furniture to hide behind.
import ../rules/caller { Caller, Outfit }
import ../rules/geometry { point, rect }
import ../rules/house { House, Room, doorway, piece, radio }
import ../rules/script { Script }

pub const odile = Caller {
  name: "Odile",
  tip: "Red dots feed the howl. Duck into the quiet behind the furniture to let the echo die down.",
  pitch: 290.0,
  outfit: Outfit { gown: "#7c4fc4", hair: "#35282b", skin: "#b97d54" },
  par_seconds: 20,
  house: salon,
  script: words,
}

const words = Script {
  greeting: "Madame Odile, the radio!",
  ramble: [
    "What a voice! Who is she? Oh, naturally.",
    "At last, a chorus that can keep up.",
    "Laaa, la la la, laaaa!",
    "In Milan I once broke a chandelier.",
    "It seems so cruel to switch myself off.",
  ],
  question: "Tell me, darling. Do I talk about myself too much?",
  answer: "Only five times at once.",
}

const salon = House {
  start: point(240.0, 760.0),
  rooms: [
    Room { area: rect(50.0, 480.0, 420.0, 900.0), flooring: :oak },
    Room { area: rect(50.0, 50.0, 420.0, 480.0), flooring: :tiles },
    Room { area: rect(420.0, 50.0, 1450.0, 900.0), flooring: :parquet },
  ],
  doorways: [
    doorway(200.0, 480.0, :east, door: -70.0),
    doorway(420.0, 230.0, :south, door: 0.0),
    doorway(420.0, 660.0, :south),
  ],
  furniture: [
    piece(:bath, rect(58.0, 58.0, 162.0, 300.0), facing: :east),
    piece(:armchair, rect(62.0, 796.0, 154.0, 888.0), facing: :east),
    piece(:piano, rect(860.0, 380.0, 1060.0, 560.0)),
    piece(:sofa, rect(1100.0, 680.0, 1190.0, 892.0), facing: :east),
    piece(:bookcase, rect(1040.0, 58.0, 1092.0, 240.0), facing: :west),
    piece(:sofa, rect(600.0, 440.0, 856.0, 532.0)),
    piece(:plant, rect(438.0, 68.0, 504.0, 134.0)),
    piece(:plant, rect(1366.0, 440.0, 1436.0, 510.0)),
  ],
  rugs: [rect(690.0, 630.0, 1000.0, 770.0), rect(1130.0, 160.0, 1320.0, 300.0)],
  radios: [
    radio("Bathroom", :transistor, point(290.0, 105.0), point(270.0, 240.0)),
    radio("Prompter", :transistor, point(590.0, 105.0), point(670.0, 260.0)),
    radio("Mantel", :transistor, point(930.0, 105.0), point(890.0, 260.0)),
    radio("Stage left", :radiogram, point(1380.0, 105.0), point(1260.0, 230.0)),
    radio("Stage right", :cathedral, point(1380.0, 845.0), point(1290.0, 720.0)),
  ],
}
