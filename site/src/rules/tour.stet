// The towns of the tour. Each has a recipe and a seed, from which the page generates its market.
import ./generator { Recipe, Span }
import ./market { Weather }

pub table Town | title: Str | weather: Weather | span: Span | stalls: Size | shoppers: Size
    | par: Size | stops: Size | seed: Int {
  curd       | "Little Curd"       | :dry   | 5 | 3  | 2  | 3  | 1 | 1
  whey       | "Whey Cross"        | :dry   | 5 | 3  | 3  | 4  | 1 | 10
  bumping    | "Much Bumping"      | :dry   | 6 | 5  | 5  | 5  | 1 | 2
  rennet     | "Rennet Green"      | :dry   | 6 | 5  | 5  | 6  | 1 | 1
  puddleby   | "Puddleby"          | :rainy | 5 | 3  | 2  | 3  | 1 | 5
  drizzle    | "Upper Drizzle"     | :rainy | 6 | 5  | 4  | 5  | 2 | 5
  gloucester | "Double Gloucester" | :dry   | 6 | 5  | 6  | 7  | 2 | 5
  brine      | "Brine-on-Sea"      | :rainy | 6 | 5  | 5  | 7  | 3 | 1
  rind       | "Old Rind"          | :dry   | 7 | 7  | 7  | 9  | 2 | 4
  sodden     | "Chipping Sodden"   | :rainy | 7 | 7  | 7  | 9  | 3 | 6
  truckle    | "Great Truckle"     | :dry   | 7 | 7  | 9  | 11 | 3 | 3
  fair       | "The Grand Fair"    | :rainy | 8 | 10 | 10 | 12 | 5 | 6
}

pub fn Town.recipe(self) -> Recipe {
  Recipe {
    span: @span,
    stalls: @stalls,
    shoppers: @shoppers,
    par: @par,
    stops: @stops,
    weather: @weather,
  }
}

pub fn Town.number(self) -> Int { Int(self) + 1 }

pub fn Town.next(self) -> Town? { Town.all.get(Int(self) + 1) }
