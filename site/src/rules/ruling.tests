import ./grid { Direction }
import ./layout { layout_of, random_code }
import ./roll { roll }
import ./scene { Scene }
import ./tour { Town }
import ./venue { Venue }

fn in_brief(ruling: Ruling) -> Text {
  match ruling {
    :passed(puzzle) => "par {puzzle.par()}"
    :failed(flaw) => "reason {Int(flaw) + 1}"
  }
}

fn ruling_on(code: Str) -> Text { in_brief(inspect(layout_of(code)).ruling) }

test ruling_on {
  "own-dry-o3xoo-xooox-oosoo-c4ooo-ooooo"   => "par 3"
  "own-dry-o3xoo-xooox-ooooo-c4oos-ooooo"   => "reason 1"
  "own-dry-o3xoo-xooox-oooso-c4ooo-ooooo"   => "reason 2"
  "own-dry-o3xoo-xosox-ooooo-c4ooo-ooooo"   => "par 4"
  "own-rainy-o3xoo-xosox-ooooo-c4ooo-ooooo" => "reason 2"
  "own-dry-o3xo-xoso-oooo-c4oo"             => "par 7"
  "own-dry-xxoo-o2sc-oxoo-oooo"             => "reason 3"
  "own-dry-coo3-2ooo-ooos-oox2"             => "par 4"
  "own-rainy-o4soo-oo2oo-xoxoo-ooooo-c4xoo" => "par 12"
  "own-rainy-o4ooo-oo2oo-xoxoo-oooso-c4xoo" => "reason 2"
  "own-dry-cxoo-xooo-oo1o-ooos"             => "reason 2"
}

test "a copy of each town passes, with that town's par" {
  set_time_limit(2m)
  town = each(Town.all)
  expect inspect(Layout.copy_of(Venue.town(town).puzzle())).ruling.par() == town.par
}

pub const busiest =
  "own-rainy-o4ooooxx-o4ooo13o-ooooxxoo-oox2ooo2-ooxoo4oo-osxo2c4x-ooo2o3ox-oooxoo2x"

test "the judge doesn't give up on a market with 31,000 positions" {
  set_time_limit(2m)
  report = inspect(layout_of(busiest))
  expect report.ruling.par() == 9 and report.pars.size == 18
  expect report.pars.get(Square { x: 6, y: 3 }) == 2 and report.pars.get(Square { x: 0, y: 5 }) == 8
}

// The slow and plain way. Each layer has the ends of all the routes of one length, and whether a
// seated shopper stopped one of their rolls.
fn layers(start: Scene, rolls: Int) -> List<List<(Scene, Bool)>> {
  var found: List<List<(Scene, Bool)>> = [[(start, false)]]
  for length in 0..rolls {
    var layer = List<(Scene, Bool)>()
    for (scene, was_braked) in found[length] {
      for done in Direction.all.filter_map(direction => roll(scene, direction)) {
        end = (done.after, was_braked or done.stop == :seated_shopper)
        if not layer.has(end) { layer.push(end) }
      }
    }

    found.push(layer)
  }

  found
}

// What README.md's three reasons say of the scale on each free square.
fn plain_rulings(layout: Layout) -> Map<Square, Text> {
  start = layout.start()
  deserted = Scene.of(layout.market(), start.cheese, []) else panic("the cheese has no square")
  without_shoppers = layers(deserted, start.market.squares().size)
  with_shoppers = layers(start, 12)
  var rulings = Map<Square, Text>()
  for square in start.market.squares().filter(it => layout.at(it) is :nothing | :scale) {
    fewest = with_shoppers.find_where(layer => layer.any(end => end.0.cheese == square))
    rulings[square] = if without_shoppers.any(layer => layer.any(end => end.0.cheese == square)) {
      "reason 1"
    } else if fewest is some(rolls) {
      is_braked = with_shoppers[rolls].any(end => end.0.cheese == square and end.1)
      if is_braked { "par {rolls}" } else { "reason 3" }
    } else {
      "reason 2"
    }
  }

  rulings
}

test "the ruling and the marks match a plain model" (seed: u32) {
  set_time_limit(2m)
  layout = layout_of(random_code(seed, widest: 5))
  report = inspect(layout)
  expected = plain_rulings(layout)
  expect in_brief(report.ruling) == expected.get(layout.scale())
  expect report.pars.all((square, _) => expected.has(square))
  for square, words in expected {
    expect report.pars.get(square) == words.strip_prefix("par ")?.to_int()
  }
}
