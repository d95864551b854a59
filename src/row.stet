// What a passenger is told about one destination, before it's put into words.
import ./advice { Obstacle, WaitingZones }
import ./choice { Choice }
import ./journey { Journey }
import ./route { Route }
import ./route_rules { goes_straight }
import ./search

// `end` is the destination's stop.
pub data Row {
  end: Size,
  choice: Choice,
  waiting: WaitingZones,
  obstacle: Obstacle?,
  route: Route?,
}

pub fn rows_for(journey: Journey, start: Size, ends: [Size]) -> List<Row> {
  require ends.all(end => start < end < journey.plan.stops.size)

  // A destination's row is the same, whichever others are asked for with it.
  claim result.size == ends.size and every at, row in result { row.end == ends[at] }
  claim every row in result {
    if advice.advise(journey, start, row.end) returns advised {
      row.choice == advised.choice and row.waiting == advised.waiting
    }
  }

  claim if search.routes(journey, start) returns all_routes {
    every row in result { row.route == all_routes.get(row.end) }
  }

  var rows = ends.map(end => without_route(journey, start, end))

  // The search is the slowest part, and most journeys don't need it.
  if rows.any(row => row.choice is :no_carriage) {
    routes = search.routes(journey, start)
    for edit row in rows { row.route = routes.get(row.end) }
  }

  rows
}

fn without_route(journey: Journey, start: Size, end: Size) -> Row {
  require start < end < journey.plan.stops.size

  // So a row that offers a carriage loses no route if the search is skipped.
  claim result.choice is :no_carriage or goes_straight(search.halts_of(journey), start, end)

  advised = advice.advise(journey, start, end)
  obstacle = advice.obstacle(journey, start, end)
  Row { end, choice: advised.choice, waiting: advised.waiting, obstacle, route: none }
}
