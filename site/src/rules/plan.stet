// Everything that the marshal enters. The rest of the page is worked out from this.
import json { Json }
import ./march { Pace }
import ./ranks { Ranks }
import ./square { Piece, Point, Square, on_the_grid }
import ./track { Step, Track }
import ./vector { Vector }

// What a command keeps to while the route is pegged. `count` is the steps from the word before it.
pub data Anchor { count: Step, peg: Vector? = none }

// While the route is pegged, `anchors` has one for each of the track's calls.
pub data Plan {
  title: Text,
  square: Square,
  ranks: Ranks,
  pace: Pace,
  track: Track,
  anchors: List<Anchor>? = none,
} where (anchors?.size else track.calls.size) == track.calls.size

pub Plan is Json

pub fn Plan.is_pegged(self) -> Bool { @anchors is not none }

pub fn Plan.peg_of(self, call: Size) -> Vector? { try @anchors?.get(call)?.peg }

pub fn Plan.move_peg(edit self, call: Size, to: Vector) {
  require @peg_of(call) is not none

  if edit @anchors is some(anchors) { anchors[call].peg = to }
}

pub fn Plan.spot_of(self, piece: Piece) -> Vector? {
  match piece {
    :corner(index) => @square.corners.get(index)?.spot()
    :landmark(index) => @square.landmarks.get(index)?.at.spot()
    :start => @square.start.spot()
    :peg(call) => @peg_of(call)
  }
}

// A route can go further than a Point reaches, and so can its pegs.
pub fn Plan.move(edit self, piece: Piece, to: Vector) {
  match piece {
    :corner(index) => @square.corners[index] = Point.nearest(to)
    :landmark(index) => @square.landmarks[index].at = Point.nearest(to)
    :start => @square.start = Point.nearest(to)
    :peg(call) => @move_peg(call, on_the_grid(to))
  }
}
