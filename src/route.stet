// Follows the list of pointings, and keeps track of how far the cables are wound.
import ./setup { Pointing, Setup }
import ./travel { Angle }

// The azimuth counts whole turns, so -80 and 280 face the same way but are different positions.
pub data Position { azimuth: Angle, elevation: Angle }

pub type AxisName = azimuth | elevation

// The way to one pointing. If an axis can't get there, the telescope stays where it is.
pub data Leg { from: Position, to: Position, blocked_by: AxisName? = none }

fn start_of(setup: Setup) -> Position {
  Position { azimuth: setup.azimuth.start, elevation: setup.elevation.start }
}

pub fn is_allowed(setup: Setup, position: Position) -> Bool {
  setup.azimuth.drive.travel.allows(position.azimuth)
    and setup.elevation.drive.travel.allows(position.elevation)
}

fn leg_to(setup: Setup, from: Position, pointing: Pointing) -> Leg {
  require is_allowed(setup, from)

  claim result.from == from and is_allowed(setup, result.to)
  claim match setup.azimuth.drive.travel.nearest_winding(from.azimuth, pointing.azimuth) {
    some(azimuth) if setup.elevation.drive.travel.allows(pointing.elevation) => result.blocked_by
        is none
      and result.to == Position { azimuth, elevation: pointing.elevation }
    else => result.blocked_by is not none and result.to == from
  }

  if not setup.elevation.drive.travel.allows(pointing.elevation) {
    return Leg { from, to: from, blocked_by: :elevation }
  }

  azimuth = setup.azimuth.drive.travel.nearest_winding(from.azimuth, pointing.azimuth)
    else return Leg { from, to: from, blocked_by: :azimuth }
  Leg { from, to: Position { azimuth, elevation: pointing.elevation } }
}

// Returns a leg for each pointing.
pub fn legs(setup: Setup) -> List<Leg> {
  claim result.size == setup.pointings.size
  claim every at, leg in result {
    leg.from == (if at == 0 { start_of(setup) } else { result[at - 1].to })
      and is_allowed(setup, leg.from)
      and is_allowed(setup, leg.to)
      and leg == leg_to(setup, leg.from, setup.pointings[at])
  }

  var found = List<Leg>(), position = start_of(setup)
  for pointing in setup.pointings {
    leg = leg_to(setup, position, pointing)
    position = leg.to
    found.push(leg)
  }

  found
}
