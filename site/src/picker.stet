// Which count the charts show.
import ./forecast { Forecast }
import ./sweep { Trial }

// The count that the person has chosen to look at, if any.
var picked: Int? = none

pub fn pick(count: Int?) { @picked = count }

// Until one is picked, it's the recommended count, or else the best that the machine can do.
pub fn shown_trial(forecast: Forecast) -> Trial {
  if @picked is some(count) and count <= forecast.sweep.tried() {
    return forecast.sweep.trial(count)
  }

  forecast.recommended() else forecast.fastest_within(forecast.cores)
}
