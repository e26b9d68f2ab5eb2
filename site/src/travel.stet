// Which market the page is at. The address says, so links and Back both work.
import router
import worker
import widgets/toasts
import ./play
import ./prizes
import ./rules/market { Weather }
import ./rules/venue { Level, Venue }

live code = router.query("market")
pub live venue: Venue? = Venue.parse(@code else "")

pub fn link_to(venue: Venue) -> Href { "?market={venue.code()}" }

pub fn go_to(venue: Venue) { router.push(link_to(venue)) }

pub fn go_to_fresh(level: Level, weather: Weather) {
  go_to(:fresh(level, weather, u32(Random.below(1_000_000))))
}

pub fn go_on_from(venue: Venue) {
  (level, weather) = venue.kind()
  if venue.next_town() is some(town) { go_to(:town(town)) } else { go_to_fresh(level, weather) }
}

task follow_address {
  restart on @code

  play.leave()
  if @venue is some(venue) {
    // A browser that can't start a worker has to do the work on this thread.
    puzzle = await worker.run(() => venue.puzzle())
    play.begin(venue, puzzle else venue.puzzle())
  } else {
    if @code is not none {
      toasts.show("That link doesn't name a market, so here's the tour.")
    }

    router.replace(link_to(:town(prizes.cabinet.first_unwon() else :curd)))
  }
}
