// A link opens the same market for good, since people share links and rosettes are kept by them.
// If one of these fails, undo the change and don't update the pin. A new recipe needs a new code.
import codec
import sha256
import ./market { Weather }
import ./sketch { sketch_puzzle }
import ./tour { Town }
import ./venue { Level, Venue }

// Each paragraph has a code, its weather and par, and then its market.
const pins: [u8] = embed "golden/links.txt"

fn paragraphs() -> List<Text> {
  pins.utf8_lossy().trim().split_text("\n\n").map(it => Text(it))
}

pub fn pinned(code: Str) -> Text {
  paragraphs().first_where(it => it.starts_with("{code}:")) else panic("{code} isn't pinned")
}

fn opened(code: Str) -> Text {
  venue = Venue.parse(code) else panic("{code} wasn't read")
  puzzle = venue.puzzle()
  "{venue.code()}: {puzzle.start.market.weather.name}, par {puzzle.par()}\n{sketch_puzzle(puzzle)}"
}

fn fingerprint(codes: [Text]) -> Text {
  codec.hex(sha256.sha256(codes.map(code => opened(code)).join("\n\n"))[..6])
}

test "each link that's pinned opens the market that it always has" {
  paragraph = each(paragraphs())
  expect opened(paragraph.cut(':').0) == paragraph
}

test "every town is pinned" { expect pinned(each(Town.all).name).contains("par") }

// A small change to a recipe spares some seeds, so each recipe is pinned on many.
table first_twenty(level: Level, weather: Weather) -> Str {
  :mild    | :dry   => "d14831fc1b82"
  :mild    | :rainy => "0528017d75c1"
  :mature  | :dry   => "daf70d7df6cb"
  :mature  | :rainy => "a9fdb0e33a95"
  :vintage | :dry   => "eef4d48fbf4d"
  :vintage | :rainy => "f619cb61cb48"
}

test "the first twenty fresh markets of each kind haven't changed" {
  set_time_limit(2m)
  (level, weather) = (each(Level.all), each(Weather.all))
  codes = List.filled_by(20, seed => "{level.name}-{weather.name}-{seed}")
  expect fingerprint(codes) == first_twenty(level, weather)
}

test "the markets of twenty days in a row, and of days that are far off, haven't changed" {
  set_time_limit(2m)
  expect fingerprint(List.filled_by(20, day => "2028-02-{day + 10}")) == "cd8e38ed2c1d"
  expect fingerprint(["0001-01-01", "1969-12-31", "1970-01-01", "2027-12-31", "9999-12-31"])
    == "87a207450ac4"
}
