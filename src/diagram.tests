import ./composition { ListedCarriage, ListedUnit }
import ./model { Railway, Script }
import ./platform { Facing, Platform, Zone }
import ./samples { call, journey_of, northbound, part, unit, whole }
import ./train

fn drawn(calls: [Call], trains: [List<ListedUnit>], stop: Size) -> Text {
  draw(journey_of(calls, trains), stop)
}

test "a train that reverses here points the way it will leave" {
  expect drawn(northbound(), [[unit(40, 2)], [unit(50, 3)]], 3) == """
    Unit       ----- 40 ------> --------- 50 ---------->
    Carriage  [  1   ][   2   ][  1   ][   2   ][  3   ]
    Platform  |====== A =======|====== B =======|====== C =======|====== D =======|

    """
}

test "a train that faces the far end is drawn from the right, with what each unit does" {
  departs = [part(1, 1), part(none, 1), Departure { ..part(2, 1), reverses: true }]
  calls = [
    Call { ..call("Sittard", [1], departs), front: 17_500, facing: :end },
    call("Maastricht", [1], []),
    call("Heerlen", [2], []),
  ]
  expect drawn(calls, [[unit(40, 2), unit(50, 2), unit(60, 2)]], 0) == """
    Unit              <----- 60 ------ ...... 50 ....... ----- 40 ------>
    Carriage          [   2   ][  1   ][   2   ][  1   ][   2   ][  1   ]
    Platform  |====== A =======|====== B =======|====== C =======|====== D =======|

    """
}

test "a whole train that faces the far end and reverses points to the start" {
  departs = [Departure { ..whole(1), reverses: true }]
  calls = [
    Call { ..call("Utrecht", [1], departs), front: 10_000, facing: :end },
    call("Gouda", [1], []),
  ]
  expect drawn(calls, [[unit(40, 2)]], 0) == """
    Unit                       <----- 40 ------
    Carriage                   [  2   ][   1   ]
    Platform  |====== A =======|====== B =======|====== C =======|====== D =======|

    """
}

test "it shows a closed carriage, an overhang and platform that has no zone" {
  var calls: List<Call> = [call("Meppel", [1], [whole(1)]), call("Assen", [1], [])]
  calls[0].front = -2500
  calls[0].platform = Platform {
    name: "2",
    length: 6000,
    zones: [Zone { letter: "K", from: 1000, to: 4000 }],
  }

  var only = unit(40, 4)
  only.carriages[1].is_closed = true
  expect drawn(calls, [[only]], 0) == """
    Unit      <------------------------------- 40 -------------------------------
    Carriage  [       1       ][       x       ][       3       ][       4       ]
    Platform                   |=====|======== K =========|============|

    """
}

test "every carriage and zone is drawn in order, whatever the sizes" (
  first: train.Centimetres,
  others: List<train.Centimetres>,
  front: i32,
  facing: Facing,
) {
  lengths = [first] + others
  carriages =
    List.filled_by(lengths.size, at => { ListedCarriage { number: u32(at), length: lengths[at] } })
  calls = [Call { ..call("Meppel", [1], [whole(1)]), front, facing }, call("Assen", [1], [])]
  rows = drawn(calls, [[ListedUnit { number: 40, carriages }]], 0)
    .lines()
    .map(row => { row[10..].replace(" ", "").replace("=", "") })

  numbers = carriages.map(carriage => "[{carriage.number}]")
  expect rows[1] == (if facing is :start { numbers } else { numbers.reversed() }).join("")
  expect rows[2] == "|A|B|C|D|"
}

// ## Reading a drawing back

// Part of a row, in columns if it's read from a drawing, and otherwise in centimetres.
data Stretch { label: Text, from: Int, to: Int }

fn columns_of(row: Str, mark: u8) -> List<Int> {
  List.filled_by(row.size, at => at).filter(at => row[at] == mark)
}

fn read_carriages(row: Str) -> List<Stretch> {
  (lefts, rights) = (columns_of(row, '['), columns_of(row, ']'))
  expect lefts.size == rights.size
  List.filled_by(lefts.size, at => {
    Stretch { label: row[lefts[at] + 1..rights[at]].trim(), from: lefts[at], to: rights[at] + 1 }
  })
}

// The zones, and last the whole platform.
fn read_platform(row: Str) -> List<Stretch> {
  posts = columns_of(row, '|')
  pieces = List.filled_by(posts.size - 1, at => {
    label = row[posts[at] + 1..posts[at + 1]].replace("=", "").trim()
    Stretch { label, from: posts[at], to: posts[at + 1] }
  })

  pieces.filter(piece => piece.label != "")
    + [Stretch { label: "", from: posts[0], to: posts[posts.size - 1] }]
}

// For each carriage, the zones that it reaches into, and whether it's within the platform's ends.
fn standing_in(carriages: [Stretch], below: [Stretch]) -> List<Text> {
  whole_platform = below[below.size - 1]
  carriages.map(carriage => {
    zones = below.filter(zone => max(zone.from, carriage.from) < min(zone.to, carriage.to))
    is_within = whole_platform.from <= carriage.from and carriage.to <= whole_platform.to
    "{carriage.label} in {zones.map(zone => zone.label)}, within: {is_within}"
  })
}

fn expect_true_to_life(drawing: Str, carriages: [Stretch], zones: [Zone], length: Int) {
  rows = drawing.lines()
  real = zones.map(zone => Stretch { label: zone.letter, from: zone.from, to: zone.to })
    + [Stretch { label: "", from: 0, to: length }]
  shown = read_platform(rows[2])
  expect shown.map(zone => zone.label) == real.map(zone => zone.label)
  expect standing_in(read_carriages(rows[1]), shown) == standing_in(carriages, real)
}

test "on the model railway, carriages are drawn above their zones and below their unit's arrow" (
  script: Script,
) {
  railway = Railway(script)
  followed = railway.followed()
  for stop, visit in railway.visits {
    if visit.ways.is_empty() { continue }  // A terminus is never drawn.

    drawing = draw(followed, stop)
    carriages = visit.cars.map(car => {
      Stretch {
        label: if car.is_closed { "x" } else { "{car.number}" },
        from: car.from,
        to: car.to,
      }
    })

    expect_true_to_life(drawing, carriages, visit.zones, visit.length)

    rows = drawing.lines()
    shown = read_carriages(rows[1])
    arrows = rows[0].pad_end(rows[1].size)
    expect arrows.size == rows[1].size and arrows[..shown[0].from].trim() == "Unit"
    for number, way in visit.ways {
      first = visit.cars.find_where(car => car.unit == number) else panic("the unit is here")
      last = first + visit.cars.count(car => car.unit == number) - 1
      above = arrows[shown[first].from..shown[last].to]
      expect above[1..above.size - 1].trim_chars(ascii_set("-.")) == " {number} "
      expect "{above.first_bytes(1)}{above.last_bytes(1)}" == match way {
        :left => "< "
        :right => " >"
        :stays => ".."
      }
    }
  }
}

// A zone, and the platform without one that comes before it.
data Marking { gap: u16, width: u16 }
type Markings = List<Marking> where it.size <= 26

test "a carriage is drawn above its zones, however long or short they are" (
  first: train.Centimetres,
  others: List<train.Centimetres>,
  front: i32,
  markings: Markings,
  beyond: u16,
) {
  var zones = List<Zone>(), length: u32 = 0
  for at, marking in markings {
    from = length + marking.gap
    length = from + marking.width + 1
    zones.push(Zone { letter: "{Char(u8('A' + at))}", from, to: length })
  }

  length = max(length + beyond, 1)
  var listed = List<ListedCarriage>(), carriages = List<Stretch>(), from = Int(front)
  for at, size in [first] + others {
    listed.push(ListedCarriage { number: u32(at), length: size })
    carriages.push(Stretch { label: "{at}", from, to: from + size })
    from += size
  }

  meppel = Call {
    ..call("Meppel", [1], [whole(1)]),
    front,
    platform: Platform { name: "2", length, zones },
  }

  drawing =
    drawn([meppel, call("Assen", [1], [])], [[ListedUnit { number: 40, carriages: listed }]], 0)
  expect_true_to_life(drawing, carriages, zones, length)
}
