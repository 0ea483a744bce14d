// The design that's being worked on, and what follows from it.
import storage
import ./rules/bottleneck { bottleneck }
import ./rules/capacity { capacity, load_on, verdict }
import ./rules/design { Design }
import ./rules/samples { Sample }
import ./rules/treatment { Reading }
import ./rules/water { Substance, settled }

live saved = storage.slot("design", Sample.grow_out.design())

pub live current: Design = @saved.value
pub live profile = @current.profile()
pub live load = load_on(@current)
pub live outcome = verdict(@current)
pub live most_fish = capacity(@current)
pub live feed_limit = if @load is some(load) { some(bottleneck(@current, load.flow)) } else { none }
live water = Substance.all.map(substance => settled(@current, try @load, substance))

// A reading for each part, or none if the water doesn't go round or doesn't settle.
pub fn readings(substance: Substance) -> List<Reading>? { @water[Int(substance)] }

pub fn change(make_change: fn(edit Design)) {
  var next = copy @saved.value
  make_change(edit next)
  @saved.set(next)
}
