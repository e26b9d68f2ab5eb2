// Which market the page is at. The address says, so links and Back both work.
import browser
import router
import widgets/toasts
import ./background
import ./building
import ./play
import ./prizes
import ./rules/layout { Layout }
import ./rules/market { Weather }
import ./rules/puzzle { Puzzle }
import ./rules/venue { Level, Venue }

live code = router.query("market")
pub live venue: Venue? = Venue.parse(@code else "")

// The builder's layout is kept nowhere but in the address, so the two can't disagree.
live draft_code = if @code is none { router.query("build") } else { none }
pub live draft: Layout? = Layout.parse(@draft_code else "")

pub fn link_to(venue: Venue) -> Href { "?market={venue.code()}" }

pub fn go_to(venue: Venue) { router.push(link_to(venue)) }

pub fn go_to_fresh(level: Level, weather: Weather) {
  go_to(:fresh(level, weather, u32(Random.below(1_000_000))))
}

pub fn go_on_from(venue: Venue) {
  if venue is :own(layout) { return go_to_builder(layout) }
  if venue.next_town() is some(town) { return go_to(:town(town)) }
  if venue.next_kind() is some((level, weather)) { go_to_fresh(level, weather) }
}

fn builder_link(layout: Layout) -> Href { "?build={layout.code()}" }

pub fn go_to_builder(layout: Layout) { router.push(builder_link(layout)) }

// This adds nothing to Back's history.
pub fn show_draft(layout: Layout) { router.replace(builder_link(layout)) }

task follow_address {
  restart on @code, @draft_code

  play.leave()
  if router.arrival != :replaced { building.leave() }
  if @draft is not none { return }
  if @venue is some(venue) {
    found = await background.run(() => puzzle_at(venue))
    if found is some(puzzle) {
      play.begin(venue, puzzle)
    } else if venue is :own(layout) {
      // The judge gives his reason there, and Back skips the link that led to it.
      show_draft(layout)
    }
  } else {
    if @code is not none or @draft_code is not none {
      toasts.show("That link doesn't name a market, so here's the tour.")
    }

    router.replace(link_to(:town(prizes.cabinet.first_unwon() else :curd)))
  }
}

// Back or Forward needn't change the market that's named. It can also bring up a page that the
// browser put away with all of its vars, while the kept game moved on.
task follow_history {
  window.on_popstate(_ => come_back())
  window.on_pageshow(event => if event.persisted { come_back() })
}

fn come_back() {
  building.leave()
  play.reopen()
}

fn puzzle_at(venue: Venue) -> Puzzle? {
  venue.puzzle() catch _ { return none }
}
