// The player's rosettes, which the browser keeps.
import storage
import ./rules/rosettes { Cabinet, Rosette }
import ./rules/venue { Venue }

live saved = storage.slot("runaway-cheese.rosettes", Cabinet {}, from_text: Cabinet.read)
pub live cabinet = @saved.value

pub fn keep(venue: Venue, rosette: Rosette) { @saved.change(it => it.add(venue, rosette)) }
