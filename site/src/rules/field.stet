// How loud the echo would be at each spot of the floor, if she stood there.
import ./door { Door }
import ./echo { echo_at }
import ./geometry { Vector, point }
import ./house { House, Radio, plot_height, plot_width }
import ./paths { Spread }
import ./soundscape { Soundscape }
import ./switches { Switches }

const spacing = 26.0

// `gain` adds up all the radios, and `distance` is how far the loudest one's sound has come.
pub data Reading { spot: Vector, gain: F64 = 0.0, distance: F64 = 0.0 }

// Measuring the whole floor is too much for one frame, so it's done in turns, from `next` on.
pub type Field { pub readonly readings: List<Reading>, next: Int }

// The spots are in staggered rows, like the dots of a newspaper picture.
pub fn Field.new(house: House) -> Field {
  var readings = List<Reading>()
  for row in 0..(plot_height / spacing).to_int_clamped() {
    for column in 0..(plot_width / spacing).to_int_clamped() {
      spot = point(F64(column) + F64(row % 2) / 2.0, F64(row) + 0.5) * spacing
      if house.room_at(spot) is not none and not house.furniture.any(item => item.area.has(spot)) {
        readings.push(Reading { spot })
      }
    }
  }

  Field { readings, next: 0 }
}

// Takes the `count` oldest readings again.
pub fn Field.measure(edit self, house: House, doors: [Door?], switches: Switches, count: Int) {
  var playing = List<(Radio, Spread)>()
  for index, radio in house.radios {
    if switches.is_on(index) {
      playing.push((radio, Spread(Soundscape(house, doors, radio.position))))
    }
  }

  for _ in 0..min(count, @readings.size) {
    @readings[@next] = reading_at(@readings[@next].spot, house, playing)
    @next = (@next + 1) % @readings.size
  }
}

fn reading_at(spot: Vector, house: House, playing: [(Radio, Spread)]) -> Reading {
  var reading = Reading { spot }, loudest = 0.0
  for (radio, spread) in playing {
    echo = echo_at(house, radio, spread, spot) else continue
    reading.gain = reading.gain.hypot(echo.gain)
    if echo.gain > loudest {
      loudest = echo.gain
      reading.distance = echo.distance()
    }
  }

  reading
}
