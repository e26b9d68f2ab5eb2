// The judge's verdict on a home-made market.
import ./grid { Square }
import ./layout { Layout }
import ./puzzle { Puzzle, find_plain_stops }
import ./survey { Ending, Survey }

pub const most_rolls = 12

// Why a market doesn't pass. The judge gives the first that applies.
pub type Flaw = needs_no_shopper | too_far | never_braked

pub type Ruling = passed(Puzzle) | failed(Flaw)

pub fn Ruling.par(self) -> Int? {
  if self is :passed(puzzle) { puzzle.par() } else { none }
}

// The judge's work on one layout, which can be done a little at a time.
pub type Inspection { pub readonly layout: Layout, survey: Survey }

// `pars` has each square that the scale could move to and pass, without replacing anything.
pub data Report { layout: Layout, ruling: Ruling, pars: Map<Square, Int> }

pub fn Inspection.new(layout: Layout) -> Inspection {
  Inspection { layout, survey: Survey(layout.start()) }
}

// Does a moment's work, and returns the report if there's no more to do.
pub fn Inspection.advance(edit self) -> Report? {
  for _ in 0..100 {
    if @survey.depth >= most_rolls { return @report() }
    @survey.step()
  }

  none
}

pub fn inspect(layout: Layout) -> Report {
  var inspection = Inspection(layout)
  loop {
    if inspection.advance() is some(report) { return report }
  }
}

// The scale makes no difference to how anything moves, so one survey judges every place for it.
fn Inspection.report(self) -> Report {
  var pars = Map<Square, Int>()
  for square in @survey.start.market.squares() {
    if @layout.at(square) is :nothing | :scale and rule_on(@survey, square).par() is some(par) {
      pars[square] = par
    }
  }

  Report { layout: @layout, ruling: rule_on(@survey, @layout.scale()), pars }
}

fn rule_on(survey: Survey, scale: Square) -> Ruling {
  if find_plain_stops(survey.start).has(scale) { return :failed(:needs_no_shopper) }
  unbraked_rolls = survey.routes.get(Ending { square: scale, is_braked: false })?.size
  braked = survey.routes.get(Ending { square: scale, is_braked: true })
    else return :failed(if unbraked_rolls is none { :too_far } else { :never_braked })

  if unbraked_rolls is some(rolls) and rolls < braked.size { return :failed(:never_braked) }
  :passed(Puzzle.of(survey.start, braked) else panic("a shortest way with a brake is a solution"))
}
