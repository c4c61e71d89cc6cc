// A tool changer seen from above. Pocket 1 is at the top, and the rest follow clockwise.
import math
import ../rules/journey { Stop, stop_at }
import ../rules/plan { Turn }
import ../rules/tooling { Pocket }
import ../state

const ring_radius = 38.0

fn use_of(pocket: Pocket, turn: Turn?) -> Stop {
  tool = pocket else return :out
  if turn is some(planned) { stop_at(tool, planned) } else { :needed }
}

// With a `turn`, the pockets are labeled, and colored by what that job does with them.
pub view Carousel(pockets: [Pocket], turn: Turn? = none) {
  size = min(10.0, 2.7 * ring_radius / F64(pockets.size))
  filled = pockets.count(pocket => pocket is not none)

  <svg
    class="carousel"
    viewBox="-50 -50 100 100"
    role="img"
    aria-label="{filled} of {pockets.size} pockets filled"
  >
    <circle class="plate" r="50"/>
    <circle class="hub" r="7"/>
    for at, pocket in pockets key at {
      angle = 2.0 * math.pi * F64(at) / F64(pockets.size)
      (x, y) = (angle.sin(), -angle.cos())
      inner = ring_radius - size * 1.5
      <g data-use={use_of(pocket, turn)}>
        <circle cx={x * ring_radius} cy={y * ring_radius} r={size}/>
        if turn is not none {
          <text class="pocket" x={x * inner} y={y * inner} font-size={size * 0.55}>{at + 1}</text>
          if pocket is some(id) and state.shop.tool(id) is some(tool) {
            <text class="code" x={x * ring_radius} y={y * ring_radius} font-size={size * 0.7}>
              {tool.code()}
            </text>
          }
        }
      </g>
    }
  </svg>
}
