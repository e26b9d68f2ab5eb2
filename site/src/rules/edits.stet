// What the builder can do to a layout.
import ./grid { Square }
import ./layout { Layout, Rows, Thing, count_shoppers, least_span, most_shoppers, most_span }
import ./market { Weather }

// The eraser puts `:nothing` on a square.
pub type Edit = put(Thing, Square) | grow | shrink | clear | set_weather(Weather)

// `covers` and `cuts_off` say which of the cheese and the scale is in the way.
pub type Refusal = covers(Thing) | cuts_off(Thing) | too_many_shoppers | too_large | too_small

pub fn edited(layout: Layout, change: Edit) -> Layout fails Refusal {
  require if change is :put(_, square) { layout.contains(square) }
  claim fails == is_forbidden(layout, change)
  claim if succeeds {
    result.weather == (if change is :set_weather(chosen) { chosen } else { layout.weather })
      and result.span()
        == layout.span() + match change {
          :grow => 1
          :shrink => -1
          else => 0
        }
      and every square: Square {
        if result.contains(square) { result.at(square) == thing_after(layout, change, square) }
      }
  }

  rows = match change {
    :put(thing, square) => with_thing(layout, thing, square)
    :grow => grown(layout)
    :shrink => shrunk(layout)
    :clear => layout.rows.map(row => row.map(it => if is_fixture(it) { it } else { :nothing }))
    :set_weather(_) => layout.rows
  }

  weather = if change is :set_weather(chosen) { chosen } else { layout.weather }
  Layout.of(weather, rows) else panic("an edit that isn't refused leaves a well-formed market")
}

spec fn is_forbidden(layout: Layout, change: Edit) -> Bool {
  match change {
    :put(thing, square) => match layout.at(square) {
      :cheese | :scale => thing != layout.at(square)
      :shopper(_) => false
      :nothing | :stall => thing is :shopper(_) and count_shoppers(layout.rows) == 12
    }
    :grow => layout.span() == 8
    :shrink => layout.span() == 4
      or [layout.cheese(), layout.scale()].any(it => max(it.x, it.y) == layout.span() - 1)
    :clear | :set_weather(_) => false
  }
}

spec fn thing_after(layout: Layout, change: Edit, square: Square) -> Thing {
  if not layout.contains(square) { return :nothing }
  before = layout.at(square)
  match change {
    :put(thing, target) if target == square => thing
    :put(:cheese, _) if square == layout.cheese() => :nothing
    :put(:scale, _) if square == layout.scale() => :nothing
    :clear if before is :stall | :shopper(_) => :nothing
    else => before
  }
}

// A market has just one of each of these, so they move.
fn is_fixture(thing: Thing) -> Bool { thing is :cheese | :scale }

fn with_thing(layout: Layout, thing: Thing, square: Square) -> Rows {
  there = layout.at(square)
  if is_fixture(there) and there != thing { fail Refusal.covers(there) }
  adds_shopper = thing is :shopper(_) and there is not :shopper(_)
  if adds_shopper and count_shoppers(layout.rows) >= most_shoppers {
    fail Refusal.too_many_shoppers
  }

  var rows = layout.rows
  if is_fixture(thing) {
    from = if thing == :cheese { layout.cheese() } else { layout.scale() }
    rows[from.y][from.x] = :nothing
  }

  rows[square.y][square.x] = thing
  rows
}

fn grown(layout: Layout) -> Rows {
  if layout.span() == most_span { fail Refusal.too_large }
  var rows = layout.rows.map(row => row + [Thing.nothing])
  rows.push(List.filled(layout.span() + 1, Thing.nothing))
  rows
}

fn shrunk(layout: Layout) -> Rows {
  if layout.span() == least_span { fail Refusal.too_small }
  last = layout.span() - 1
  (cheese, scale) = (layout.cheese(), layout.scale())
  if cheese.x == last or cheese.y == last { fail Refusal.cuts_off(:cheese) }
  if scale.x == last or scale.y == last { fail Refusal.cuts_off(:scale) }
  layout.rows[..last].map(row => row[..last].list())
}
