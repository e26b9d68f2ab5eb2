// Which market is being played, and the code that names it in a link.
import time { Date }
import ./generator { Recipe, Span, generate }
import ./layout { Layout }
import ./market { Weather }
import ./puzzle { Puzzle }
import ./ruling { Flaw, inspect, is_right }
import ./tour { Town }

pub table Level | title: Str | span: Span | stalls: Size | shoppers: Size | par: Size
    | dry_stops: Size | rainy_stops: Size {
  mild    | "Mild"    | 6 | 5 | 4 | 5  | 1 | 1
  mature  | "Mature"  | 7 | 7 | 7 | 8  | 1 | 2
  vintage | "Vintage" | 7 | 7 | 8 | 11 | 2 | 4
}

// A skid can end anywhere, so far more of the rolls in a rainy market can be stopped by shoppers.
fn Level.recipe(self, weather: Weather) -> Recipe {
  stops = if weather == :dry { @dry_stops } else { @rainy_stops }
  Recipe { span: @span, stalls: @stalls, shoppers: @shoppers, par: @par, stops, weather }
}

pub type Venue =
  | town(Town)
  | daily(Date)
  | fresh(level: Level, weather: Weather, seed: u32)
  | own(Layout)

// Only a home-made market can fail. Its link may come from anywhere, so it's judged each time.
pub fn Venue.puzzle(self) -> Puzzle fails Flaw {
  // It's the very market that was built, and it opens only if it should pass.
  claim if self is :own(layout) and succeeds {
    is_right(:passed(result), layout.start(), layout.scale())
  }

  match self {
    :town(town) => generate(town.recipe(), town.seed)
    :daily(date) => generate(Level.mature.recipe(weather_on(date)), date.day_number())
    :fresh(level, weather, seed) => generate(level.recipe(weather), seed)
    :own(layout) => match inspect(layout).ruling {
      :passed(puzzle) => puzzle
      :failed(flaw) => fail flaw
    }
  }
}

fn weather_on(date: Date) -> Weather {
  if date.day_number() % 2 == 0 { :dry } else { :rainy }
}

pub fn Venue.next_town(self) -> Town? {
  if self is :town(town) { town.next() } else { none }
}

// The kind of fresh market that follows on from this one. None follows a home-made market.
pub fn Venue.next_kind(self) -> (Level, Weather)? {
  match self {
    :town(town) => (:vintage, town.weather)
    :daily(date) => (:mature, weather_on(date))
    :fresh(level, weather, _) => (level, weather)
    :own(_) => none
  }
}

// Such as "curd", "2027-01-08", "mild-rainy-4711" or "own-dry-coo3-2ooo-ooos-oox2".
pub fn Venue.code(self) -> Text {
  match self {
    :town(town) => town.name
    :daily(date) => "{date}"
    :fresh(level, weather, seed) => "{level.name}-{weather.name}-{seed}"
    :own(layout) => layout.code()
  }
}

pub fn Venue.parse(code: Str) -> Venue? {
  if Town.from_name(code) is some(town) { return :town(town) }
  if Date.parse(code) is some(date) { return :daily(date) }
  if Layout.parse(code) is some(layout) { return :own(layout) }
  [level, weather, seed] = code.split('-').list() else return none
  :fresh(try Level.from_name(level), try Weather.from_name(weather), try u32.of(try seed.to_int()))
}

// So a link names one market, and a rosette that's kept under it belongs to no other.
pub proof fn codes_differ(one: Venue, other: Venue) {
  require one.code() == other.code()
  claim one == other
}

pub proof fn code_reads_back(venue: Venue) { claim Venue.parse(venue.code()) == venue }
