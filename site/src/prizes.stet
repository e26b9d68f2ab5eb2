// The player's rosettes, which the browser keeps.
import storage
import ./rules/rosettes { Cabinet, Rosette }
import ./rules/venue { Venue }

const storage_key = "runaway-cheese.rosettes"

// A notice would cover a phone's buttons, so the judge tells of a failure instead.
live saved = storage.slot(storage_key, Cabinet {}, from_text: Cabinet.read, shows_notice: false)
pub live cabinet = @saved.value

// What the device held after the latest win. `cabinet` may also have rosettes that it refused.
var on_device: Cabinet? = none

pub fn keep(venue: Venue, rosette: Rosette) {
  @saved.change(it => it.add(venue, rosette))
  @on_device = read_device()
}

fn read_device() -> Cabinet? { Cabinet.read(try Storage.get(:local, storage_key)) }

// Ask this only of a rosette that has been passed to `keep`. A better one counts for it.
pub fn is_saved(venue: Venue, rosette: Rosette) -> Bool {
  @on_device?.best_at(venue) is some(best) and best.is_as_good_as(rosette)
}
