// Draws a train beside its platform, with the platform's start on the left.
import ./journey { Journey }
import ./planner { Call, Departure }
import ./platform { Spot }

// With the headings, this fits a terminal of 80 columns.
const usual_width = 68

// A stretch of one row, which is drawn as its label between two ends.
data Span { from: Int, to: Int, label: Text, left: Text, fill: Text, right: Text }

pub fn draw(journey: Journey, stop: Size) -> Text {
  call = journey.plan.stops[stop].call
  spots = journey.spots(stop)
  rows = [unit_spans(journey, stop, spots), carriage_spans(spots), platform_spans(call)]
  columns = choose_columns(rows.flat_map(row => row))

  "Unit      {draw_row(rows[0], columns).trim_end()}\n"
    + "Carriage  {draw_row(rows[1], columns)}\n"
    + "Platform  {draw_row(rows[2], columns)}|\n"
}

// Each unit is an arrow that points the way it will leave.
fn unit_spans(journey: Journey, stop: Size, spots: [Spot]) -> List<Span> {
  call = journey.plan.stops[stop].call
  var spans = List<Span>(), first = 0
  for part, units in journey.formations[stop].departing {
    for unit in units {
      (front, rear) = (spots[first], spots[first + unit.carriages.size - 1])
      (left, fill, right) = arrow(call, call.departs[part])
      label = " {front.carriage.id.unit} "
      spans.push(Span {
        from: min(front.from, rear.from),
        to: max(front.to, rear.to),
        label,
        left,
        fill,
        right,
      })

      first += unit.carriages.size
    }
  }

  spans
}

fn arrow(call: Call, departure: Departure) -> (Text, Text, Text) {
  if departure.train is none { return (".", ".", ".") }
  if (call.facing is :start) != departure.reverses { ("<", "-", " ") } else { (" ", "-", ">") }
}

fn carriage_spans(spots: [Spot]) -> List<Span> {
  spots.map(spot => {
    label = if spot.carriage.is_closed { "x" } else { "{spot.carriage.id.number}" }
    Span { from: spot.from, to: spot.to, label, left: "[", fill: " ", right: "]" }
  })
}

// The zones, and the stretches of platform that have none.
fn platform_spans(call: Call) -> List<Span> {
  var spans = List<Span>(), drawn_to = 0
  for zone in call.platform.zones {
    if drawn_to < zone.from { spans.push(paving(drawn_to, zone.from, "")) }
    spans.push(paving(zone.from, zone.to, " {zone.letter} "))
    drawn_to = zone.to
  }

  if drawn_to < call.platform.length { spans.push(paving(drawn_to, call.platform.length, "")) }
  spans
}

fn paving(from: Int, to: Int, label: Str) -> Span {
  Span { from, to, label, left: "|", fill: "=", right: "" }
}

fn Span.min_width(self) -> Int { @left.size + @label.size + @right.size }

// Gives a column to each position where a span begins or ends. The drawing is to scale, except that
// it's stretched to fit every label and to keep different positions apart. So two spans overlap in
// the drawing exactly when they do on the platform.
fn choose_columns(spans: [Span]) -> Map<Int, Int> {
  claim every span in spans { result.has(span.from) and result.has(span.to) }
  claim keeps_order(result)

  var ending_at = Map<Int, List<Span>>()
  for done, span in spans {
    invariant every earlier in spans[..done] {
      ending_at.has(earlier.from) and ending_at.has(earlier.to)
    }

    _ = ending_at.get_or_insert(span.from, [])
    ending_at.get_or_insert(span.to, []).push(span)
  }

  edges = ending_at.keys().sorted()
  (low, high) = (edges[0], edges[edges.size - 1])
  var columns = Map<Int, Int>(), column = -1
  for done, edge in edges {
    invariant keeps_order(columns)
    invariant every earlier in edges[..done] { columns.has(earlier) }
    invariant every earlier, given in columns {
      done > 0 and earlier <= edges[done - 1] and given <= column
    }

    column = max(column + 1, (edge - low) * usual_width / (high - low))
    for span in ending_at[edge] { column = max(column, columns[span.from] + span.min_width()) }
    columns[edge] = column
  }

  columns
}

spec fn keeps_order(columns: Map<Int, Int>) -> Bool {
  every one, left in columns {
    every other, right in columns { (one < other) == (left < right) }
  }
}

fn draw_row(spans: [Span], columns: Map<Int, Int>) -> Text {
  var row = ""
  for span in spans.sorted_by(each => each.from) {
    row.add(" ".repeat(columns[span.from] - row.size))
    spare = columns[span.to] - columns[span.from] - span.min_width()
    (before, after) = (span.fill.repeat(spare / 2), span.fill.repeat(spare - spare / 2))
    row.add("{span.left}{before}{span.label}{after}{span.right}")
  }

  row
}
