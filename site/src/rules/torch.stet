// What she can see with the lights out.
import ./geometry { Vector }
import ./house { House, Radio }

pub const torch_reach = 250.0

pub fn is_in_torchlight(spot: Vector, her: Vector, house: House) -> Bool {
  // The number is written again here, so that changing its reach by mistake breaks the proof.
  claim result == (her.distance_to(spot) <= 250.0 and house.room_at(spot) == house.room_at(her))

  her.distance_to(spot) <= torch_reach and house.room_at(spot) == house.room_at(her)
}

pub fn is_in_sight(radio: Radio, her: Vector, house: House) -> Bool {
  is_in_torchlight(radio.position, her, house) or is_in_torchlight(radio.switch, her, house)
}
