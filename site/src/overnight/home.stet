// Makes a home out of a floor plan, and hides radios in it.
import random { Rng }
import ../rules/call { Call }
import ../rules/door { doorstops }
import ../rules/geometry { Rect, Vector, point, rect }
import ../rules/house {
  Doorway, Flooring, Furnishing, House, Model, Radio, Room, Side, piece, radio,
}
import ../rules/lanes { are_switches_in_reach, can_reach_switches }
import ../rules/torch { is_in_sight }
import ./dice { length_between, one_in, pick }
import ./floor_plan { draw_doorways, draw_rooms }

const tries_to_place = 50
const half_wall = 8.0
const cord_length = 120.0

// These, and the doors' angles, decide how hard a show is. player.tests measures that.
const models: List<Model> = [:transistor, :transistor, :cathedral, :radiogram]
const switch_spacing = 170.0

// Even 4 dB up, an echo dies down where she starts, so she has time to get her bearings.
const loudest_start = 0.6

// Rooms are given these in order, from the largest down.
table Use     | flooring: Flooring | main_piece: Furnishing {
  living_room | :parquet           | :sofa
  bedroom     | :oak               | :bed
  kitchen     | :checks            | :counter
  dining_room | :parquet           | :dining_table
  study       | :oak               | :bookcase
  bathroom    | :tiles             | :bath
}

table other_pieces(use: Use) -> List<Furnishing> {
  :living_room => [:piano, :bookcase, :armchair, :armchair, :plant]
  :bedroom     => [:bookcase, :armchair, :plant]
  :kitchen     => [:dining_table, :plant]
  :dining_room => [:bookcase, :plant]
  :study       => [:armchair, :bookcase, :plant]
  :bathroom    => [:plant]
}

table radio_names(use: Use) -> List<Text> {
  :living_room => ["Living room", "Mantel", "Grandpa's", "Heirloom"]
  :bedroom     => ["Bedside", "Alarm clock", "The cat's"]
  :kitchen     => ["Kitchen", "Breakfast"]
  :dining_room => ["Dining room", "Sideboard"]
  :study       => ["Study", "Shortwave"]
  :bathroom    => ["Bathroom", "Shower"]
}

// A piece's width and depth, as seen from in front.
table size_of(kind: Furnishing) -> (F64, F64) {
  :sofa         => (240.0, 90.0)
  :armchair     => (92.0, 92.0)
  :bed          => (170.0, 220.0)
  :bookcase     => (200.0, 50.0)
  :piano        => (190.0, 160.0)
  :counter      => (260.0, 70.0)
  :bath         => (230.0, 104.0)
  :dining_table => (210.0, 90.0)
  :plant        => (64.0, 64.0)
}

// This draws one home after another, until one passes.
pub fn draw_home(edit rng: Rng, radios: Size) -> House {
  claim is_fair(result, radios)

  // More radios need more rooms, or she'd have nowhere to shelter.
  fewest_rooms = max(radios - 2, 3)
  rooms = fewest_rooms + rng.below(7 - fewest_rooms)
  loop {
    house = propose(edit rng, rooms, radios) else continue
    if house.rooms.size == rooms and house.radios.size == radios and passes(house) { return house }
  }
}

pub spec fn is_fair(house: House, radios: Int) -> Bool {
  house.radios.size == radios
    and 3 <= house.rooms.size <= 6
    and are_switches_in_reach(house)
    and every set in house.radios { not is_in_sight(set, house.start, house) }
}

fn passes(house: House) -> Bool {
  house.radios.all(set => not is_in_sight(set, house.start, house))
    and Call(house).loop_gain() < loudest_start
    and can_reach_switches(house)
}

// Nothing more may stand on the floor that's `taken`, or on what's `kept_clear` for her.
data Draft { house: House, taken: List<Rect>, kept_clear: List<Rect> }

fn propose(edit rng: Rng, room_count: Size, radios: Size) -> House? {
  areas = try draw_rooms(edit rng, room_count)
  var doorways = draw_doorways(edit rng, areas)
  uses = uses_of(areas, doorways)

  // She rings from one of the two smallest rooms, which has its doors shut and no radio.
  her_room = room_count - 1 - rng.below(2)
  for edit way in doorways {
    if areas[her_room].has(way.middle()) { way.door = 0.0 }
  }

  rooms =
    List.filled_by(room_count, room => Room { area: areas[room], flooring: uses[room].flooring })
  floors = areas.map(area => area.grown(-half_wall))
  var draft = Draft {
    house: House { start: Vector {}, rooms, doorways },
    taken: doorways.flat_map(doorstops),
    kept_clear: doorways.map(swing_of),
  }

  for room, use in uses {
    if not draft.add_piece(edit rng, floors[room], use.main_piece) { return none }
  }

  if not draft.add_start(edit rng, floors[her_room]) { return none }
  for (room, name) in hiding_places(edit rng, uses) {
    if room != her_room and draft.house.radios.size < radios {
      draft.add_radio(edit rng, floors[room], name)
    }
  }

  if draft.house.radios.size < radios { return none }
  for room, use in uses { draft.decorate(edit rng, floors[room], use) }
  draft.house
}

// Every room is offered a radio before any is offered another, since a crowd of them can't be
// cleared without a howl.
fn hiding_places(edit rng: Rng, uses: [Use]) -> List<(Int, Text)> {
  var places = List<(Int, Text, Int)>()
  for room, use in uses {
    for round, name in radio_names(use) { places.push((room, name, round)) }
  }

  rng.shuffle(edit places)
  places.sorted_by(((_, _, round)) => round).map(((room, name, _)) => (room, name))
}

// A home of four rooms or more has a bathroom, which is a small room that few doorways lead to.
fn uses_of(areas: [Rect], doorways: [Doorway]) -> List<Use> {
  var uses: List<Use> = Use.all[..areas.size]
  if areas.size == 3 { return uses }
  ways_in = areas.map(area => doorways.count(way => area.has(way.middle())))
  var bathroom = 2
  for room in 3..areas.size {
    if ways_in[room] <= ways_in[bathroom] { bathroom = room }
  }

  uses.insert(bathroom, :bathroom)
  uses[..areas.size]
}

// The floor that a door sweeps, with a little to spare. An arch is given as much.
fn swing_of(way: Doorway) -> Rect {
  leaf = way.latch - way.hinge
  across = leaf.sideways() * 1.15
  Rect.spanning(way.hinge - leaf * 0.35 - across, way.hinge + leaf * 1.1 + across)
}

fn Draft.is_free(self, area: Rect) -> Bool { @taken.all(it => it.is_apart_from(area)) }

fn Draft.has_room_for(self, area: Rect) -> Bool {
  @is_free(area) and @kept_clear.all(it => it.is_apart_from(area))
}

// Returns false if there was no room for it.
fn Draft.add_piece(edit self, edit rng: Rng, floor: Rect, kind: Furnishing) -> Bool {
  (width, depth) = size_of(kind)
  for _ in 0..tries_to_place {
    // What stands out in the room can be sheltered behind.
    stands_out = kind is :sofa | :armchair | :piano | :dining_table and not one_in(edit rng, 3)
    bounds = if stands_out { floor.grown(-150.0) } else { floor }
    facing = pick(edit rng, Side.all)
    area = along_edge(edit rng, bounds, facing, width, depth) else continue
    if not @has_room_for(area) { continue }
    @house.furniture.push(piece(kind, area, facing: facing))
    @taken.push(area.grown(10.0))
    return true
  }

  false
}

// A box inside `bounds` with its back to their edge, or none if it wouldn't fit.
fn along_edge(edit rng: Rng, bounds: Rect, facing: Side, width: F64, depth: F64) -> Rect? {
  size = if facing is :east | :west { point(depth, width) } else { point(width, depth) }
  (last_x, last_y) = (bounds.right - size.x, bounds.bottom - size.y)
  x = try length_between(edit rng, bounds.left, last_x, step: 2.0)
  y = try length_between(edit rng, bounds.top, last_y, step: 2.0)
  corner = match facing {
    :north => point(x, last_y)
    :east => point(bounds.left, y)
    :south => point(x, bounds.top)
    :west => point(last_x, y)
  }

  Rect.spanning(corner, corner + size)
}

// The switch is far enough from the walls that she can't press it from the next room.
fn Draft.add_radio(edit self, edit rng: Rng, floor: Rect, name: Str) {
  model = pick(edit rng, models)
  size = 2.0 * model.half_width + 26.0
  for _ in 0..tries_to_place {
    facing = pick(edit rng, Side.all)
    stand = along_edge(edit rng, floor, facing, size, size) else continue
    switch = stand.center() + point(facing.x, facing.y) * cord_length
    approach = Rect.spanning(switch, switch).grown(54.0)
    if not @has_room_for(stand) or not @is_free(approach) { continue }
    if @house.radios.any(set => set.switch.distance_to(switch) < switch_spacing) { continue }
    @house.radios.push(radio(name, model, stand.center(), switch))
    @taken.push(stand)
    @kept_clear.push(approach)
    return
  }
}

// Rugs are laid without regard to the radios, since they show in the dark.
fn Draft.decorate(edit self, edit rng: Rng, floor: Rect, use: Use) {
  for kind in other_pieces(use) {
    if not one_in(edit rng, 5) { _ = @add_piece(edit rng, floor, kind) }
  }

  if use == :living_room or (use != :kitchen and one_in(edit rng, 2)) {
    corner = point(min(floor.width() / 5.0, 120.0), min(floor.height() / 5.0, 85.0))
    @house.rugs.push(Rect.spanning(floor.center() - corner, floor.center() + corner))
  }
}

fn Draft.add_start(edit self, edit rng: Rng, floor: Rect) -> Bool {
  for _ in 0..tries_to_place {
    area =
      along_edge(edit rng, floor.grown(-60.0), pick(edit rng, Side.all), 90.0, 90.0) else continue
    if not @has_room_for(area) { continue }
    @house.start = area.center()
    @kept_clear.push(area)
    return true
  }

  false
}
