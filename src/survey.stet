// Everything that the chart shows about a site.
import ./bearing { Bearing }
import ./fit { Fit }
import ./record { Record, Speed }
import ./rhythms { Rhythm }
import ./streams { Streams, flood_side }
import ./turbine { Energy }

pub data Settings { rough_flood: Bearing?, slack_speed: Speed }

pub data Survey {
  settings: Settings,
  fit: Fit,
  floodward: Bearing,  // The end of the tide's axis that the flood goes toward.
  streams: Streams,
  heading: Bearing?,
  energy: Energy,
  measured: Record,
}

pub fn Survey.new(take measured: Record, listed: [Rhythm], settings: Settings) -> Survey {
  floodward = flood_side(measured, settings.rough_flood)
  energy = Energy(measured)
  Survey {
    settings,
    fit: Fit(measured, listed),
    floodward,
    streams: Streams(measured.readings, floodward, settings.slack_speed),
    heading: energy.best_heading(floodward),
    energy,
    measured,
  }
}
