// Measured heights, and whether the contours agree with them.
import json { Json }
import ./sheet { Height, Point }
import ./zones { Border, Zones, borders_speak_for_the_lines }

pub type Place = Point where it.is_inside(), "is off the sheet or in the open sea"

pub data Spot { at: Place, height: Height }
pub Spot is Json

// The lines that a spot is on the wrong side of. It's flagged if there are any.
pub fn Spot.conflicts(self, zones: Zones) -> List<Border> {
  spec borders = zones.all[zones.zone_at(@at)].borders
  claim every border in result { borders.has(border) }
  claim every border in borders {
    result.has(border)
      == ((border.side == :uphill and @height < border.height)
        or (border.side == :downhill and @height > border.height))
  }

  claim result.is_empty() == zones.allow(@at, @height)

  proof borders_speak_for_the_lines(zones, @at, @height)
  zones.all[zones.zone_at(@at)].borders.filter(border => border.rules_out(@height))
}

// A spot passes unflagged exactly when the ground that's built there could have its height.
pub proof fn unflagged_spots_fit(spot: Spot, zones: Zones) {
  spec zone = zones.all[zones.zone_at(spot.at)]

  claim spot.conflicts(zones).is_empty() == (zone.admit(spot.height) == spot.height)
}
