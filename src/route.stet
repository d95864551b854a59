// A way to get somewhere by moving along the train, and how two of them compare.
import ./platform { Spot }
import ./train { CarriageId }

// A route begins by boarding. A step is along the platform, and a walk is through a unit.
pub type Kind = board | step | walk

// The carriages are as they stand at `stop`. A walk comes after the train has left there, and
// boarding goes from a carriage to itself.
pub data Move { kind: Kind, stop: Size, from: Spot, to: Spot }

// The lowest rank is the best, field by field. `stops` has the stop of each step, and `carriages`
// has those that the route names.
pub data Rank {
  steps: Int,
  walks: Int,
  distance: Int,
  stops: List<Size>,
  carriages: List<CarriageId>,
}

pub Rank is Ordered

pub type Route { pub readonly moves: List<Move>, pub readonly rank: Rank }

pub fn Route.empty() -> Route {
  Route { moves: [], rank: Rank { steps: 0, walks: 0, distance: 0, stops: [], carriages: [] } }
}

pub fn Route.then(self, move: Move) -> Route {
  rank = Rank {
    steps: @rank.steps + if move.kind is :step { 1 } else { 0 },
    walks: @rank.walks + if move.kind is :walk { 1 } else { 0 },
    distance: @rank.distance + distance(move.from, move.to),
    stops: if move.kind is :step { @rank.stops + [move.stop] } else { @rank.stops },
    carriages: @rank.carriages + [move.to.carriage.id],
  }

  Route { moves: @moves + [move], rank }
}

// From middle to middle. It's in half centimetres, so that nothing is rounded.
pub fn distance(one: Spot, other: Spot) -> Int { (one.from + one.to - other.from - other.to).abs() }
