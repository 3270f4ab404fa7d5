// The most radios of all, with two ways round.
import ../rules/caller { Caller, Outfit }
import ../rules/geometry { point, rect }
import ../rules/house { House, Room, doorway, piece, radio }
import ../rules/script { Script }

pub const winnie = Caller {
  name: "Winnie",
  tip: "Every radio adds to the echo, so pick your way into the showroom with care.",
  pitch: 255.0,
  outfit: Outfit { gown: "#3b5ba9", hair: "#f1e3b4", skin: "#eebd92" },
  par_seconds: 22,
  house: shop,
  script: words,
}

const words = Script {
  greeting: "Oh no. It's the radio shop.",
  ramble: [
    "Evening! Just testing the stock.",
    "Hear that warmth? That's walnut, that is.",
    "This one's half price until Friday.",
    "The whistle is perfectly normal.",
    "Closed on Wednesdays. Ask about our easy terms.",
    "Eight in a row, and not a dud among them.",
  ],
  question: "So, what would it cost to advertise on your show?",
  answer: "You'll get the bill. Good night, everybody.",
}

const shop = House {
  start: point(150.0, 370.0),
  rooms: [
    Room { area: rect(50.0, 50.0, 450.0, 480.0), flooring: :oak },
    Room { area: rect(50.0, 480.0, 450.0, 900.0), flooring: :tiles },
    Room { area: rect(450.0, 50.0, 1450.0, 330.0), flooring: :parquet },
    Room { area: rect(450.0, 330.0, 1450.0, 900.0), flooring: :checks },
  ],
  doorways: [
    doorway(450.0, 130.0, :south, door: -65.0),
    doorway(250.0, 480.0, :east, door: 40.0),
    doorway(450.0, 660.0, :south),
    doorway(620.0, 330.0, :east, door: 0.0),
    doorway(1370.0, 330.0, :west, door: 0.0),
  ],
  furniture: [
    piece(:sofa, rect(58.0, 58.0, 295.0, 146.0)),
    piece(:counter, rect(58.0, 630.0, 128.0, 892.0), facing: :east),
    piece(:bookcase, rect(940.0, 58.0, 992.0, 195.0), facing: :west),
    piece(:bookcase, rect(1090.0, 338.0, 1142.0, 600.0), facing: :east),
    piece(:bookcase, rect(780.0, 560.0, 832.0, 892.0), facing: :west),
    piece(:bookcase, rect(1090.0, 750.0, 1142.0, 892.0), facing: :east),
    piece(:plant, rect(468.0, 500.0, 532.0, 564.0)),
  ],
  rugs: [rect(90.0, 175.0, 280.0, 280.0)],
  radios: [
    radio("In for repair", :cathedral, point(260.0, 856.0), point(260.0, 730.0)),
    radio("Bargain", :transistor, point(700.0, 858.0), point(620.0, 740.0)),
    radio("De Luxe", :radiogram, point(960.0, 850.0), point(960.0, 640.0)),
    radio("Window", :cathedral, point(1395.0, 856.0), point(1250.0, 730.0)),
    radio("Half price", :transistor, point(1400.0, 540.0), point(1280.0, 560.0)),
    radio("Walnut", :cathedral, point(1395.0, 112.0), point(1280.0, 150.0)),
    radio("Trade-in", :transistor, point(1050.0, 105.0), point(1090.0, 230.0)),
    radio("Stockroom", :cathedral, point(800.0, 112.0), point(790.0, 240.0)),
  ],
}
