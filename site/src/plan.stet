// The market that's being built: its picture, and over that a grid of squares to choose from.
import widgets/list_keys
import ./art/cheese { Scale }
import ./art/ground { Ground, Rain }
import ./art/units { extent, move_to_square, wall_width }
import ./building
import ./clip { still }
import ./description { describe_square }
import ./dialog_pause
import ./findings
import ./pieces { Pieces }
import ./rules/grid { Square }
import ./rules/layout { Layout }

pub view Plan(layout: Layout) {
  live start = layout.start()
  live side = extent(layout.span())

  <svg class="board" viewBox="{-wall_width} {-wall_width} {@side} {@side}" aria-hidden="true">
    <Ground market={@start.market}/>
    <g class="scale" transform={move_to_square(layout.scale())}><Scale/></g>
    <Pieces frame={still(@start)}/>
    if layout.weather == :rainy { <Rain market={@start.market}/> }
  </svg>
  <Squares layout={layout}/>
}

// Tab stops at just one square, and the arrow keys go on from there.
view Squares(layout: Layout) {
  var visited = Square { x: 0, y: 0 }

  // The market may have shrunk since.
  live last = layout.span() - 1
  live cursor = Square { x: min(@visited.x, @last), y: min(@visited.y, @last) }

  fn press(event: KeyEvent) {
    if event.alt or event.ctrl or event.meta { return }
    if event.key is "Enter" | " " {
      if not event.repeat { building.make(:put(building.picked, @cursor)) }
    } else if list_keys.move_for(event.key, :row) is some(move) {
      Window.focus(id_of(Square { ..@cursor, x: moved(@cursor.x, move, layout.span()) }))
    } else if list_keys.move_for(event.key, :column) is some(move) {
      Window.focus(id_of(Square { ..@cursor, y: moved(@cursor.y, move, layout.span()) }))
    } else {
      return
    }

    event.prevent_default()
  }

  // The grid gets the focus when it appears, or when the square that had it is cut off.
  <div
    class="squares"
    role="grid"
    aria-label="Your market"
    aria-describedby="builder-tip"
    tabindex="-1"
    autofocus
    style.inset="{100.0 * wall_width / extent(layout.span())}%"
    on.focus={Window.focus(id_of(@cursor))}
    on.keydown={press(event)}
  >
    for y, row in layout.rows key y {
      <div role="row">
        for x, thing in row key x {
          square = Square { x, y }
          par = mark_on(square)

          <div
            id={id_of(square)}
            role="gridcell"
            aria-label={describe_square(square, thing, par)}
            tabindex={if square == @cursor { 0 } else { -1 }}
            on.focus={@visited = square}
            on.click={click(square)}
          >
            if par is some(rolls) {
              <span class="par" class.corner={thing == :scale}>{rolls}</span>
            }
          </div>
        }
      </div>
    }
  </div>
}

fn id_of(square: Square) -> HtmlName { "square-{square.x}-{square.y}" }

fn moved(from: Int, move: list_keys.Move, span: Int) -> Int {
  list_keys.item_after(move, from, span, :stop, _ => true) else from
}

fn click(square: Square) {
  if not dialog_pause.is_on { building.make(:put(building.picked, square)) }
}

fn mark_on(square: Square) -> Int? {
  if building.picked != :scale { return none }
  (try findings.report).pars.get(square)
}
