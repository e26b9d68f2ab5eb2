import ./layout { layout_of, random_code }

// The code after the edit, or why it's refused.
fn outcome(code: Str, change: Edit) -> Text {
  after = edited(layout_of("own-dry-{code}"), change) catch refusal {
    return match refusal {
      :covers(thing) => if thing == :cheese { "covers the cheese" } else { "covers the scale" }
      :cuts_off(thing) => if thing == :cheese {
        "cuts off the cheese"
      } else {
        "cuts off the scale"
      }
      :too_many_shoppers => "too many"
      :too_large => "too large"
      :too_small => "too small"
    }
  }

  after.code().replace("own-dry-", "")
}

fn after_putting(thing: Thing, x: Int, y: Int) -> Text {
  outcome("o3xo-xoso-oooo-c4oo", :put(thing, Square { x, y }))
}

test after_putting {
  :stall, 3, 0             => "o3xx-xoso-oooo-c4oo"
  :stall, 1, 0             => "oxxo-xoso-oooo-c4oo"
  :shopper(:up_left), 0, 1 => "o3xo-1oso-oooo-c4oo"
  :nothing, 1, 3           => "o3xo-xoso-oooo-cooo"
  :cheese, 1, 0            => "ocxo-xoso-oooo-o4oo"
  :scale, 2, 0             => "o3so-xooo-oooo-c4oo"
  :scale, 2, 1             => "o3xo-xoso-oooo-c4oo"
  :stall, 0, 3             => "covers the cheese"
  :scale, 0, 3             => "covers the cheese"
  :nothing, 2, 1           => "covers the scale"
  :cheese, 2, 1            => "covers the scale"
}

test "a thirteenth shopper is refused, even on a stall, but one of twelve can change badges" {
  full = "c111-1111-1111-1xso"
  with_shopper_on = [0, 1, 3].map(x => outcome(full, :put(:shopper(:up_right), Square { x, y: 3 })))
  expect with_shopper_on == ["c111-1111-1111-2xso", "too many", "too many"]
}

test outcome {
  "o3xo-xoso-oooo-c4oo", :grow                => "o3xoo-xosoo-ooooo-c4ooo-ooooo"
  "o3xoo-xosox-ooooo-c4ooo-o1ooo", :shrink    => "o3xo-xoso-oooo-c4oo"
  "oooo-ocso-oooo-oooo", :shrink              => "too small"
  "ooooc-ooooo-oosoo-ooooo-ooooo", :shrink    => "cuts off the cheese"
  "ooooo-ooooo-oosoo-ooooo-coooo", :shrink    => "cuts off the cheese"
  "ooooo-oocos-ooooo-ooooo-ooooo", :shrink    => "cuts off the scale"
  "ooooo-oocoo-ooooo-ooooo-oosoo", :shrink    => "cuts off the scale"
  "o3xo-xoso-oooo-c4oo", :clear               => "oooo-ooso-oooo-cooo"
  "o3xo-xoso-oooo-c4oo", :set_weather(:rainy) => "own-rainy-o3xo-xoso-oooo-c4oo"
}

test "a market grows to eight a side, and no further" {
  seven = "csooooo{"-ooooooo".repeat(6)}"
  expect outcome(seven, :grow) == "csoooooo{"-oooooooo".repeat(7)}"
  expect outcome(outcome(seven, :grow), :grow) == "too large"
}

test "any run of edits leaves a market whose link reads back" (seed: u32, changes: List<Edit>) {
  var layout = layout_of(random_code(seed))
  for change in changes {
    if change is :put(_, square) and not layout.contains(square) { continue }
    layout = edited(layout, change) catch _ { continue }
    expect Layout.parse(layout.code()) == layout
  }
}
