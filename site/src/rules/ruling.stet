// The judge's ruling on a home-made market.
import ./grid { Square }
import ./layout { Layout }
import ./puzzle { Puzzle }
import ./routes { Route, is_braked, is_out_of_reach, is_shortest, needs_at_least }
import ./scene { Scene }
import ./solver { solve }
import ./survey { Ending, Survey, are_true_routes }

pub const most_rolls = 12

// Why a market doesn't pass. The judge gives the first that applies.
pub type Flaw = needs_no_shopper | no_way_in_twelve | never_braked

pub type Ruling = passed(Puzzle) | failed(Flaw)

pub fn Ruling.par(self) -> Int? {
  if self is :passed(puzzle) { puzzle.par() } else { none }
}

// Whether a market should pass, with this par.
pub spec fn passes(start: Scene, scale: Square, par: Int) -> Bool {
  is_out_of_reach(start.deserted(), scale) and par <= 12 and any route: Route {
    is_shortest(start, route, scale) and is_braked(start, route) and route.size == par
  }
}

spec fn never_passes(start: Scene, scale: Square) -> Bool {
  every par: Int { not passes(start, scale, par) }
}

pub spec fn is_right(ruling: Ruling, start: Scene, scale: Square) -> Bool {
  needs_a_shopper = is_out_of_reach(start.deserted(), scale)
  has_no_way_in_twelve = needs_at_least(start, scale, 13)
  match ruling {
    :passed(puzzle) =>
      puzzle.start == start and puzzle.scale == scale and passes(start, scale, puzzle.par())
    :failed(:needs_no_shopper) => not needs_a_shopper
    :failed(:no_way_in_twelve) => needs_a_shopper and has_no_way_in_twelve
    :failed(:never_braked) => needs_a_shopper and not has_no_way_in_twelve and every route: Route {
      if is_shortest(start, route, scale) { not is_braked(start, route) }
    }
  }
}

// The judge's work on one layout, which can be done a little at a time.
pub type Inspection { pub readonly layout: Layout, survey: Survey }
  claim @survey.start == @layout.start()
  claim @survey.depth < most_rolls or is_finished(@survey)

spec fn is_finished(survey: Survey) -> Bool {
  survey.depth == most_rolls and are_true_routes(survey.start, survey.routes, most_rolls)
}

// `pars` has each square that the scale could move to and pass, without replacing anything.
pub data Report { layout: Layout, ruling: Ruling, pars: Map<Square, Int> }

pub spec fn is_true_of(report: Report, layout: Layout) -> Bool {
  report.layout == layout
    and is_right(report.ruling, layout.start(), layout.scale())
    and every square: Square { is_marked_right(report.pars, layout, square) }
}

spec fn is_marked_right(pars: Map<Square, Int>, layout: Layout, square: Square) -> Bool {
  is_free = layout.contains(square) and layout.at(square) is :nothing | :scale
  if pars.get(square) is some(par) {
    is_free and passes(layout.start(), square, par)
  } else {
    not is_free or never_passes(layout.start(), square)
  }
}

pub fn Inspection.new(layout: Layout) -> Inspection {
  Inspection { layout, survey: Survey(layout.start()) }
}

// Does a moment's work, and returns the report if there's no more to do.
pub fn Inspection.advance(edit self) -> Report? {
  claim @layout == old @layout
  claim if result is some(report) { is_true_of(report, @layout) }

  for _ in 0..100 {
    if @survey.depth >= most_rolls { return @report() }
    @survey.step()
  }

  none
}

pub fn inspect(layout: Layout) -> Report {
  claim is_true_of(result, layout)

  var inspection = Inspection(layout)
  loop {
    if inspection.advance() is some(report) { return report }
  }
}

// The scale makes no difference to how anything moves, so one survey judges every place for it.
fn Inspection.report(self) -> Report {
  proved require is_finished(@survey)
  claim is_true_of(result, @layout)

  var pars = Map<Square, Int>()
  squares = @layout.free_squares()
  for at, square in squares {
    invariant every marked, par in pars {
      squares.has(marked) and passes(@survey.start, marked, par)
    }

    invariant every done in squares[..at] { pars.has(done) or never_passes(@survey.start, done) }

    if rule_on(@survey, square).par() is some(par) { pars[square] = par }
  }

  Report { layout: @layout, ruling: rule_on(@survey, @layout.scale()), pars }
}

fn rule_on(survey: Survey, scale: Square) -> Ruling {
  proved require is_finished(survey)
  claim is_right(result, survey.start, scale)
  claim if result is :failed(_) { never_passes(survey.start, scale) }

  match solve(survey.start.deserted(), scale, Int.max_value()) {
    :route(_) => return :failed(:needs_no_shopper)
    :gave_up => panic("with no shoppers, there's only one scene for each square")
    :impossible => {}
  }

  unbraked_rolls = survey.routes.get(Ending { square: scale, is_braked: false })?.size
  braked = survey.routes.get(Ending { square: scale, is_braked: true })
    else return :failed(if unbraked_rolls is none { :no_way_in_twelve } else { :never_braked })

  if unbraked_rolls is some(rolls) and rolls < braked.size { return :failed(:never_braked) }
  :passed(Puzzle.of(survey.start, braked) else panic("a shortest way with a brake is a solution"))
}
