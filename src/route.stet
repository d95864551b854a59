// A way to get somewhere by moving along the train, and how two of them compare.
import ./platform { Spot }
import ./train { CarriageId }

part proofs/route

// A route begins by boarding. A step is along the platform, and a walk is through a unit.
pub type Kind = board | step | walk

// The carriages are as they stand at `stop`. A walk comes after the train has left there, and
// boarding goes from a carriage to itself.
pub data Move { kind: Kind, stop: Size, from: Spot, to: Spot }

// The lowest rank is the best, field by field. `stops` has the stop of each step, and `carriages`
// has those that the route names.
pub data Rank {
  steps: Int,
  walks: Int,
  distance: Int,
  stops: List<Size>,
  carriages: List<CarriageId>,
}

pub Rank is Ordered

pub type Route { pub readonly moves: List<Move>, pub readonly rank: Rank }
  claim @rank.steps == count_of(:step, @moves) and @rank.walks == count_of(:walk, @moves)
  claim @rank.distance == length(@moves)
  claim @rank.stops == step_stops(@moves) and @rank.carriages == named(@moves)

// The order in which routes are chosen.
pub spec fn is_no_worse(one: [Move], other: [Move]) -> Bool {
  opaque

  (count_of(:step, one), count_of(:walk, one), length(one), step_stops(one), named(one))
    <= (
      count_of(:step, other),
      count_of(:walk, other),
      length(other),
      step_stops(other),
      named(other),
    )
}

pub spec fn count_of(kind: Kind, moves: [Move]) -> Int { moves.count(move => move.kind == kind) }

pub spec fn length(moves: [Move]) -> Int { moves.sum(move => gap(move.from, move.to)) }

pub spec fn step_stops(moves: [Move]) -> [Size] {
  claim result.size == count_of(:step, moves)

  moves.filter(move => move.kind is :step).map(move => move.stop)
}

pub spec fn named(moves: [Move]) -> [CarriageId] { moves.map(move => move.to.carriage.id) }

// These two are in half centimetres.
pub spec fn middle(spot: Spot) -> Int { spot.from + spot.to }
pub spec fn gap(one: Spot, other: Spot) -> Int { (middle(one) - middle(other)).abs() }

// Every move but one is a step or a walk.
pub spec fn boards_once(moves: [Move]) -> Bool {
  moves.size == 1 + count_of(:step, moves) + count_of(:walk, moves)
}

pub fn Route.empty() -> Route {
  claim result.moves.size == 0

  Route { moves: [], rank: Rank { steps: 0, walks: 0, distance: 0, stops: [], carriages: [] } }
}

pub fn Route.then(self, move: Move) -> Route {
  claim result.moves == @moves + [move]

  rank = Rank {
    steps: @rank.steps + if move.kind is :step { 1 } else { 0 },
    walks: @rank.walks + if move.kind is :walk { 1 } else { 0 },
    distance: @rank.distance + distance(move.from, move.to),
    stops: if move.kind is :step { @rank.stops + [move.stop] } else { @rank.stops },
    carriages: @rank.carriages + [move.to.carriage.id],
  }

  Route { moves: @moves + [move], rank }
}

// From middle to middle. It's in half centimetres, so that nothing is rounded.
pub fn distance(one: Spot, other: Spot) -> Int { (one.from + one.to - other.from - other.to).abs() }
