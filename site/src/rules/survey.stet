// All that the surveyor has put on the sheet. This is what's saved, and what Undo brings back.
import json { Json }
import ./contours { Contours }
import ./sheet { Point }
import ./spots { Place, Spot }

pub data House { name: Text, at: Place }
pub House is Json

// A street is only there to find one's way by. It has no effect on the ground.
pub data Street { name: Text, points: List<Point> }
pub Street is Json

pub data Survey {
  title: Text,
  contours: Contours,
  spots: List<Spot> = [],
  houses: List<House> = [],
  streets: List<Street> = [],
}

pub Survey is Json
