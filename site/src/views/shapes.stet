import ../rules/geometry { Rect }

pub view Block(area: Rect, ...rect) {
  <rect x={area.left} y={area.top} width={area.width()} height={area.height()} .../>
}
