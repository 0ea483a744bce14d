// What follows from the design that's showing.
import ../rules/batch { Forecast, forecast }
import ../rules/bottleneck { find_bottleneck }
import ../rules/capacity { capacity, load_on, verdict }
import ../rules/design { Design }
import ../rules/growth { NoPlan }
import ../rules/treatment { Reading }
import ../rules/water { Substance, settled }
import ../state

pub type Outlook = planned(Forecast) | unplanned(NoPlan)

pub live profile = state.current.profile()
pub live load = load_on(state.current)
pub live outcome = verdict(state.current)
pub live most_fish = capacity(state.current)
pub live bottleneck = find_bottleneck(state.current)
pub live outlook = outlook_for(state.current)
live water = Substance.all.map(substance => settled(state.current, try @load, substance))

fn outlook_for(design: Design) -> Outlook {
  :planned(forecast(design) catch why { return :unplanned(why) })
}

// A reading for each part, or none if the water doesn't go round or doesn't settle.
pub fn readings(substance: Substance) -> List<Reading>? { @water[Int(substance)] }
