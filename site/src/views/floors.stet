// The floors and the rugs, which lie under everything else.
import ../rules/house { Flooring, House }
import ./shapes { Block }

pub view Floors(house: House) {
  <Patterns/>
  for index, room in house.rooms key index {
    <Block area={room.area} fill={pattern_for(room.flooring)}/>
  }
  for index, area in house.rugs key index {
    <g class="rug" class.second={index % 2 == 1}>
      <Block area={area} class="fringe"/>
      <Block area={area} class="pile"/>
      <Block area={area.grown(-14.0)} class="border"/>
      <Block area={area.grown(-30.0)} class="stitching"/>
    </g>
  }
}

table pattern_for(flooring: Flooring) -> Literal {
  :oak     => "url(#oak)"
  :parquet => "url(#parquet)"
  :checks  => "url(#checks)"
  :tiles   => "url(#tiles)"
}

view Patterns() {
  <defs>
    <pattern id="oak" width="260" height="56" patternUnits="userSpaceOnUse">
      <rect width="260" height="56" fill="#40363c"/>
      <path d="M0 0h150v28H0zM80 28h180v28H80z" fill="#3b3239"/>
      <path d="M0 1h260M0 28h260M150 0v28M80 28v28" stroke="#2f2831" stroke-width="2"/>
    </pattern>
    <pattern
      id="parquet"
      width="120"
      height="120"
      patternUnits="userSpaceOnUse"
      patternTransform="rotate(45)"
    >
      <rect width="120" height="120" fill="#3d3542"/>
      <path d="M0 0h60v120h60V60H0z" fill="#37303d"/>
      <path
        d="M20 0v60M40 0v60M60 20h60M60 40h60M0 80h60M0 100h60M80 60v60M100 60v60"
        stroke="#2e2835"
        stroke-width="2"
      />
    </pattern>
    <pattern id="checks" width="100" height="100" patternUnits="userSpaceOnUse">
      <rect width="100" height="100" fill="#2f4650"/>
      <path d="M0 0h50v100h50V50H0z" fill="#273b45"/>
    </pattern>
    <pattern id="tiles" width="50" height="50" patternUnits="userSpaceOnUse">
      <rect width="50" height="50" fill="#2d4259" stroke="#24364a" stroke-width="4"/>
    </pattern>
  </defs>
}
