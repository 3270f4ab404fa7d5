// The furniture and the walls, seen from above.
import ../rules/house { Furniture, House, Side }
import ./shapes { Block }

pub view Furnishings(house: House) {
  live walls = house.walls()

  <g class="shadows" transform="translate(7 9)">
    for index, item in house.furniture key index {
      <Block area={item.area} rx={if item.kind == :plant { 40.0 } else { 16.0 }}/>
    }
    for index, wall in @walls key index { <Block area={wall}/> }
  </g>
  for index, item in house.furniture key index { <Piece item={item}/> }
  for index, wall in @walls key index { <Block area={wall} class="wall" rx="3"/> }
}

table turn_to_face(side: Side) -> Int {
  :south => 0
  :west  => 90
  :north => 180
  :east  => 270
}

// Each kind is drawn facing south from its top left corner, and is then turned into place.
view Piece(item: Furniture) {
  is_sideways = item.facing is :east | :west
  width = if is_sideways { item.area.height() } else { item.area.width() }
  depth = if is_sideways { item.area.width() } else { item.area.height() }
  center = item.area.center()
  turn = turn_to_face(item.facing)

  <g class="piece" transform="translate({center.x} {center.y}) rotate({turn})">
    <g transform="translate({-width / 2.0} {-depth / 2.0})">
      match item.kind {
        :sofa => <g class="teal"><Seat width={width} depth={depth} cushions={3}/></g>
        :armchair => <g class="mustard"><Seat width={width} depth={depth} cushions={1}/></g>
        :bed => <Bed width={width} depth={depth}/>
        :bookcase => <Bookcase width={width} depth={depth}/>
        :piano => <Piano width={width} depth={depth}/>
        :counter => <Counter width={width} depth={depth}/>
        :bath => <Bath width={width} depth={depth}/>
        :dining_table => <DiningTable width={width} depth={depth}/>
        :plant => <Plant radius={width / 2.0}/>
      }
    </g>
  </g>
}

view Seat(width: F64, depth: F64, cushions: Int) {
  cushion = (width - 36.0) / F64(cushions)

  <rect width={width} height={depth} rx="18"/>
  for index in 0..cushions {
    <rect
      class="cushion"
      x={18.0 + cushion * F64(index)}
      y="26"
      width={cushion}
      height={depth - 26.0}
      rx="10"
    />
  }
}

view Bed(width: F64, depth: F64) {
  pillow = width / 2.0 - 20.0

  <rect class="linen" width={width} height={depth} rx="10"/>
  <rect class="walnut" width={width} height="14" rx="4"/>
  <rect class="linen" x="14" y="24" width={pillow} height="38" rx="12"/>
  <rect class="linen" x={pillow + 26.0} y="24" width={pillow} height="38" rx="12"/>
  <rect class="blue" y="76" width={width} height={depth - 76.0} rx="10"/>
  <rect class="linen" y="76" width={width} height="22" rx="4"/>
  <rect class="mustard" y={depth - 56.0} width={width} height="26"/>
}

view Bookcase(width: F64, depth: F64) {
  <rect class="walnut" width={width} height={depth} rx="4"/>
  for book in 0..((width - 16.0) / 15.0).to_int_clamped() {
    <rect
      class="book book-{book * book % 7}"
      x={9 + book * 15}
      y="8"
      width="13"
      height={depth - F64(14 + book * 5 % 11)}
    />
  }
}

view Piano(width: F64, depth: F64) {
  <rect class="ebony" width={width} height={depth} rx="26"/>
  <rect class="mustard" x="20" y="20" width={width - 40.0} height={depth - 80.0} rx="16"/>
  <rect class="linen" x="12" y={depth - 38.0} width={width - 24.0} height="34"/>
  for note in 2..((width - 12.0) / 14.0).to_int_clamped() {
    <path class="fine" d="M{note * 14} 26V{depth - 66.0}"/>
    if note % 7 is not 0 | 4 { <path stroke-width="7" d="M{note * 14} {depth - 38.0}v20"/> }
  }
}

view Counter(width: F64, depth: F64) {
  <rect class="mint" width={width} height={depth} rx="6"/>
  <rect class="water" x="22" y="13" width="72" height={depth - 26.0} rx="12"/>
  <path stroke-width="6" d="M58 5v22"/>
  for ring in 1..=2 {
    <circle class="linen" cx={width - 46.0 * F64(ring)} cy={depth / 2.0} r="18"/>
    <circle class="ebony" cx={width - 46.0 * F64(ring)} cy={depth / 2.0} r="8"/>
  }
}

view Bath(width: F64, depth: F64) {
  <rect class="linen" width={width} height={depth} rx="26"/>
  <rect class="water" x="13" y="13" width={width - 26.0} height={depth - 26.0} rx="30"/>
  <ellipse class="mustard" cx={width * 0.6} cy={depth / 2.0} rx="15" ry="11"/>
  <circle class="mustard" cx={width * 0.6 - 12.0} cy={depth / 2.0} r="7"/>
}

view DiningTable(width: F64, depth: F64) {
  <rect class="walnut" width={width} height={depth} rx="20"/>
  for plate in 1..=3 {
    x = width * (F64(plate) * 0.3 - 0.1)
    <circle class="linen" cx={x} cy={depth / 2.0} r="20"/>
    <circle class="water fine" cx={x} cy={depth / 2.0} r="10"/>
  }
}

view Plant(radius: F64) {
  <g transform="translate({radius} {radius})">
    <circle class="walnut" r={radius * 0.8}/>
    for leaf in 0..7 {
      <ellipse
        class="leaf"
        cx={radius * 0.6}
        rx={radius * 0.55}
        ry={radius * 0.25}
        transform="rotate({leaf * 51})"
      />
    }
  </g>
}
