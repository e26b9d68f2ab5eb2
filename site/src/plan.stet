// The market that's being built: its picture, and over that a grid of squares to choose from.
import ./art/cheese { Scale }
import ./art/ground { Ground, Rain }
import ./art/units { extent, move_to_square, wall_width }
import ./building
import ./clip { still }
import ./description { describe_square }
import ./findings
import ./pieces { Pieces }
import ./rules/grid { Square }
import ./rules/layout { Layout }

pub view Plan(layout: Layout) {
  live start = layout.start()
  live side = extent(layout.span())

  <svg class="board" viewBox="{-wall_width} {-wall_width} {@side} {@side}" aria-hidden="true">
    <Ground market={@start.market}/>
    <g class="scale" transform={move_to_square(layout.scale())}><Scale/></g>
    <Pieces frame={still(@start)}/>
    if layout.weather == :rainy { <Rain market={@start.market}/> }
  </svg>
  <div class="squares" role="grid" aria-label="Your market" style.inset="{100.0 * wall_width / @side}%">
    for y, row in layout.rows key y {
      <div role="row">
        for x, thing in row key x {
          square = Square { x, y }
          par = mark_on(square)

          <div
            role="gridcell"
            aria-label={describe_square(square, thing, par)}
            on.click={building.make(:put(building.picked, square))}
          >
            if par is some(rolls) { <span class="par" class.corner={thing == :scale}>{rolls}</span> }
          </div>
        }
      </div>
    }
  </div>
}

fn mark_on(square: Square) -> Int? {
  if building.picked != :scale { return none }
  (try findings.report).pars.get(square)
}
