// The shapers that are tried on a telescope, and finding one by its name.
import ./setup { Axis, Setup }
import ./shaper { Design, Kind, Shaper, designs }

// One design, tuned to each axis's own modes.
pub data Candidate { design: Design, azimuth: Shaper, elevation: Shaper }

// The shapers to try on this telescope, simplest first.
pub fn candidates(setup: Setup) -> List<Candidate> {
  claim result.first()?.design == :unshaped

  // Every kind is tried on any number of either axis's modes.
  claim every kind: Kind {
    every count: Size {
      if 1 <= count <= setup.azimuth.modes.size or 1 <= count <= setup.elevation.modes.size {
        any candidate in result { candidate.design == :cancel(kind, count) }
      }
    }
  }

  claim every candidate in result {
    across = candidate.design.tune(setup.azimuth.modes, setup.frequency_error, setup.tick_hz)
    up = candidate.design.tune(setup.elevation.modes, setup.frequency_error, setup.tick_hz)
    match setup.weight_steps {
      some(steps) =>
        candidate.azimuth == across.in_steps(steps) and candidate.elevation == up.in_steps(steps)
      none => candidate.azimuth == across and candidate.elevation == up
    }
  }

  most_modes = max(setup.azimuth.modes.size, setup.elevation.modes.size)
  designs(most_modes).map(design => Candidate {
    design,
    azimuth: shaper_for(setup, setup.azimuth, design),
    elevation: shaper_for(setup, setup.elevation, design),
  })
}

// The design as the controller would run it on this axis.
fn shaper_for(setup: Setup, axis: Axis, design: Design) -> Shaper {
  tuned = design.tune(axis.modes, setup.frequency_error, setup.tick_hz)
  if setup.weight_steps is some(steps) { tuned.in_steps(steps) } else { tuned }
}

pub data NoShaper { reason: Text }

pub fn named(tried: [Candidate], name: Str) -> Candidate {
  claim fails == not any each in tried { each.design.name().equals_no_case_ascii(name) }
  claim if succeeds {
    tried.has(result) and result.design.name().equals_no_case_ascii(name)
  }

  tried.first_where(each => each.design.name().equals_no_case_ascii(name)) else {
    names = tried.map(each => each.design.name()).join(", ")
    fail NoShaper { reason: "there's no shaper {name}: choose from {names}" }
  }
}
