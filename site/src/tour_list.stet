// The towns of the tour, with the rosette won in each.
import ./art/ribbon { Ribbon }
import ./prizes
import ./rules/tour { Town }
import ./travel

pub view TourList() {
  <nav class="tour" aria-label="The tour">
    for town in Town.all { <TownLink town={town}/> }
  </nav>
}

view TownLink(town: Town) {
  live best = prizes.cabinet.best_at(:town(town))
  live label = if @best is some(rosette) {
    "{town.title}, {rosette.name} rosette"
  } else {
    town.title
  }

  <a
    href={travel.link_to(:town(town))}
    class.rainy={town.weather == :rainy}
    aria-label="{town.number()}. {@label}"
    data-tip={town.title}
    aria-current={if travel.venue == :town(town) { "page" }}
  >
    {town.number()}
    if @best is some(rosette) { <span class="prize"><Ribbon rosette={rosette}/></span> }
  </a>
}
