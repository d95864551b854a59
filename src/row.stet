// What a passenger is told about one destination, before it's put into words.
import ./advice { Obstacle, Standing }
import ./choice { Choice }
import ./journey { Journey }
import ./route { Route }
import ./search

// `end` is the destination's stop.
pub data Row { end: Size, choice: Choice, standing: Standing, obstacle: Obstacle?, route: Route? }

pub fn rows_for(journey: Journey, start: Size, ends: [Size]) -> List<Row> {
  var rows = ends.map(end => without_route(journey, start, end))

  // The search is the slowest part, and most journeys don't need it.
  if rows.any(row => row.choice is :no_carriage) {
    routes = search.routes(journey, start)
    for edit row in rows { row.route = routes.get(row.end) }
  }

  rows
}

fn without_route(journey: Journey, start: Size, end: Size) -> Row {
  advised = advice.advise(journey, start, end)
  obstacle = advice.obstacle(journey, start, end)
  Row { end, choice: advised.choice, standing: advised.standing, obstacle, route: none }
}
