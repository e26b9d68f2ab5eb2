// What the judge says. It teaches the rules as they come up, and tells a screen reader what
// happened.
import ./art/judge { Mood }
import ./rules/advice { Advice }
import ./rules/edits { Refusal }
import ./rules/game { Game }
import ./rules/grid { Direction }
import ./rules/layout { Thing }
import ./rules/roll { Roll }
import ./rules/rosettes { Rosette }
import ./rules/ruling { Flaw, Report }
import ./rules/scene { Scene }
import ./rules/tour { Town }
import ./rules/venue { Venue }

pub data Remark { words: Text, mood: Mood = :calm }

table welcome(town: Town) -> Str {
  :curd       => "Bring the cheese to rest on my scale. It only stops when it hits something, so roll it at a shopper, and use them as a brake."
  :whey       => "A shopper dives to the side with more free squares. When it's a tie, they follow the arrows on their badge."
  :bumping    => "It's crowded today. A diver bumps along anyone who's in the way, but only the diver sits down."
  :rennet     => "Shoppers get up where they fell, so you can herd one to where you need them."
  :puddleby   => "Rain! On wet stones a diver skids as far as there's room. Try chasing one."
  :drizzle    => "Roll away and come straight back, and they'll still be sitting there."
  :gloucester => "They do everything twice here. To make par, use a shopper as a brake twice."
  :brine      => "Mind the puddles. A skid sweeps up everyone in its path."
  :rind       => "A big old square. Work backward: where would someone have to sit?"
  :sodden     => "It hasn't stopped raining here since 1742."
  :truckle    => "Nine shoppers, and not one of them looking where they're going."
  :fair       => "The Grand Fair! The whole county has turned out, and so has the weather."
}

fn greeting(venue: Venue, game: Game) -> Text {
  if venue is :town(town) { return welcome(town) }
  weather = match game.puzzle.start.market.weather {
    :dry => "It's dry, so divers land on the next square."
    :rainy => "It's raining, so divers skid as far as there's room."
  }

  "{weather} I make it {game.puzzle.par()} rolls to my scale."
}

pub fn on_blocked(direction: Direction) -> Remark {
  Remark { words: "The cheese can't roll {direction.name} from here." }
}

pub fn on_advice(advice: Advice) -> Remark {
  words: Text = match advice {
    :thinking => "Let me see…"
    :roll(direction, 1) => "Between ourselves: roll {direction.name}, and you're there."
    :roll(direction, rolls_left) =>
      "Between ourselves: roll {direction.name}. It's {rolls_left} rolls from here."
    :dead_end => "I'm afraid there's no way to my scale from here. Undo a roll or two, or restart."
    :stumped => "If there's a way from here, it's a long one. I'd undo a roll or two."
  }

  Remark { words }
}

pub fn on_win(game: Game, rosette: Rosette, is_saved: Bool) -> Remark {
  rolls = game.rolls.size
  praise = match rosette {
    :gold => "Magnificent! {rolls} rolls, and it can't be done in fewer."
    :silver => "A fine cheese, if a little dented after {rolls} rolls. Do it in {game.puzzle.par()} for gold."
    :bronze => "Weighed at last, in {rolls} rolls and with a little help from me."
  }

  words = if is_saved { praise } else { "{praise} This rosette couldn't be saved on this device." }
  Remark { words, mood: :delighted }
}

pub fn on_game(venue: Venue, game: Game) -> Remark {
  if game.is_won() { return Remark { words: "Here it comes…", mood: :alarmed } }
  roll = game.rolls.last() else return Remark { words: greeting(venue, game) }
  before = game.previous_scene()
  distance = before.cheese.lead(roll.after.cheese, roll.direction)
  if before.cheese.sees(game.puzzle.scale, roll.direction, 1, distance - 1) {
    return Remark {
      words: "Straight over my scale! It has to stop there. {sitting(roll.after)}",
      mood: :alarmed,
    }
  }

  has_felled = any index in 0..before.shoppers.size { roll.fells(before, index) }
  words = "{exclamation(roll, has_felled)} {sitting(roll.after)}"
  Remark { words, mood: if has_felled { :alarmed } else { :calm } }
}

fn exclamation(roll: Roll, has_felled: Bool) -> Str {
  match roll.stop {
    :seated_shopper => "Oof! A seated shopper makes a fine brake."
    :wedged_shopper => "With no room to dive, that one sat down on the spot."
    :stall_or_wall => if has_felled { "Look out!" } else { "Thud." }
  }
}

fn sitting(scene: Scene) -> Text {
  fresh = scene.shoppers.count(shopper => shopper.rest == 2)
  rising = scene.shoppers.count(shopper => shopper.rest == 1)
  var sentences = List<Text>()
  if fresh > 0 {
    sentences.push("{fresh.with_noun("shopper is", "shoppers are")} down for two rolls.")
  }

  if rising > 0 {
    sentences.push("{rising.with_noun("shopper gets", "shoppers get")} up after the next roll.")
  }

  if sentences.is_empty() { "Everyone is on their feet." } else { sentences.join(" ") }
}

// A refusal leaves the layout as it was, so the ruling follows it.
pub fn on_draft(report: Report?, refusal: Refusal?, picked: Thing) -> Remark {
  ruling: Text = match report?.ruling {
    none => "Let me see…"
    some(:passed(puzzle)) => "It passes, with a par of {puzzle.par()}."
    some(:failed(flaw)) => reason(flaw)
  }

  if refusal is some(why) {
    return Remark { words: "{objection(why)} {ruling}", mood: :alarmed }
  }

  mood: Mood = if report?.ruling is some(:passed(_)) { :delighted } else { :calm }
  if picked == :scale and report is some(found) {
    return Remark { words: "{ruling} {marking(found.pars.size)}", mood }
  }

  Remark { words: ruling, mood }
}

table reason(flaw: Flaw) -> Str {
  :needs_no_shopper => "With no shoppers at all, the cheese could still stop on my scale."
  :no_way_in_twelve => "There's no way to my scale within twelve rolls."
  :never_braked     => "None of the shortest ways is stopped by a shopper who fell in an earlier roll."
}

fn marking(squares: Int) -> Text {
  if squares == 0 { return "No free square would pass." }
  "I've marked {squares.with_noun("square", "squares")} that would pass."
}

table objection(refusal: Refusal) -> Str {
  :covers(:cheese)   => "The cheese can't be erased or covered."
  :covers(_)         => "My scale can't be erased or covered."
  :cuts_off(:cheese) => "Shrinking would cut off the cheese."
  :cuts_off(_)       => "Shrinking would cut off my scale."
  :too_many_shoppers => "Twelve shoppers is the most I allow."
  :too_large         => "Eight a side is the most I allow."
  :too_small         => "Four a side is the least I allow."
}
