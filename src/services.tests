// What a service may send, tried on the text of its answer.
import ./samples { call, composition_json, part, plan_json, unit, whole }

type Service = planner | compositions

// Why this answer is unusable, or none if it's used.
fn complaint(service: Service, body: Str) -> Text? {
  url: Url = "https://railway.example"
  sources = Services { planner: client_for(url), compositions: client_for(url) }
  with Http = web.FakeHttp { replies: [web.reply(200, body)] } {
    match service {
      :planner => _ = sources.plan(1) catch failure { return "{failure}" }
      :compositions => _ = sources.composition(1) catch failure { return "{failure}" }
    }
  }

  none
}

type TrainNumber = u32 where it <= 5

test "a plan is refused just if none of its parts has the number that's asked for" (
  first: TrainNumber,
) {
  // One train joins another, which later divides. They're numbered from `first`, and round to 0.
  numbers = List.filled_by(3, at => (first + u32(at)) % 6)
  calls: List<planner.Call> = [
    call("Gouda", numbers[..2], [whole(numbers[0])]),
    call("Zwolle", [numbers[0]], [part(numbers[0], 1), part(numbers[2], 1)]),
    call("Assen", [numbers[0]], []),
    call("Meppel", [numbers[2]], []),
  ]
  found = complaint(:planner, plan_json(calls))
  expect_refused_if(not numbers.has(1), found, "has no call for train 1")
}

// ## Fields

// Every object in these has every field that README.md lists for it, so there's none to add.
fn full_answer(service: Service) -> Text {
  match service {
    :planner => plan_json([
      call("Gouda", [1, 2], [part(1, 1), part(2, 1)]),
      call("Assen", [1], []),
      call("Meppel", [2], []),
    ])
    :compositions => composition_json([[unit(40, 2), unit(41, 1)], [unit(50, 1)]])
  }
}

// The answer with one more field, for each of its objects in turn.
fn with_field_anywhere(service: Service, name: Str, value: Str) -> List<Text> {
  answer = full_answer(service)
  field = "{json.quote(name)}:{value}"
  var answers = List<Text>()
  for at, byte in answer.bytes {
    if byte == '{' { answers.push("{answer[..at + 1]}{field},{answer[at + 1..]}") }
  }

  answers
}

const listed_names = "train revision calls station name time platform length_cm zones letter "
  + "from_cm to_cm front_cm facing doors_open arrives opposite departs units reverses starts "
  + "number carriages closed stands_s"

test "an answer may have every field that README.md lists" {
  expect Service.all.all(service => complaint(service, full_answer(service)) is none)
  both = full_answer(:planner) + full_answer(:compositions)
  expect listed_names.words().all(name => both.contains("\"{name}\":"))
}

test "a field from another place, or with other capitals, is refused by name" {
  service = each(Service.all)
  listed = listed_names.words().list()
  name = listed[each(0..listed.size)]
  for spelling in [copy name, name.upper_ascii()] {
    for answer in with_field_anywhere(service, spelling, "null") {
      expect complaint(service, answer) is some(why) and why.contains("{spelling}\"")
    }
  }
}

test "no field can be added anywhere, whatever its name and value" (
  service: Service,
  name: Text,
  value: json.Sample,
) {
  for answer in with_field_anywhere(service, name, value.tree().json()) {
    expect complaint(service, answer) is some(why)
      and not why.chars.any(each => each.is_unsafe_to_print())
  }
}

test "whichever field is misspelt, it's the misspelling that's named" {
  service = each(Service.all)
  answer = full_answer(service)
  for at in 0..answer.size {
    if answer.bytes[at..].starts_with(`":`) {
      expect complaint(service, "{answer[..at]}_x{answer[at..]}") is some(why)
        and why.contains(`_x"`)
    }
  }
}

// json.decode_strict would refuse all of these.
test "a null for no items, 7.0 for 7 and half a surrogate pair are still understood" {
  (before, after) = each(
    (`"departs":[]`, `"departs":null`),
    (`"revision":7`, `"revision":7.0`),
    ("Assen", `Assen \ud83d`),
  )
  expect full_answer(:planner).contains(before)
  expect complaint(:planner, full_answer(:planner).replace(before, after)) is none
}

// ## Limits

// A size is drawn as its distance from the limit, which a drawn size would seldom reach.
type Excess = Int where -2 <= it <= 2

fn expect_refused_if(is_beyond: Bool, found: Text?, limit: Str) {
  if is_beyond { expect found is some(why) and why.contains(limit) } else { expect found == none }
}

fn object(members: Str) -> Text { "\{{members}}" }

fn answer_with(field: Str, items: [Text]) -> Text {
  object("\"train\":1,\"revision\":7,\"{field}\":[{items.join(",")}]")
}

test "a plan is refused just if it has over 1,000 calls, of whichever trains" {
  (size, trains) = (each(999, 1000, 1001), each(1, 3))
  calls = List.filled_by(size, at => {
    train = u32(at % trains + 1)
    json.encode(call("Weert", [train], if at < size - trains { [whole(train)] } else { [] }))
  })

  expect_refused_if(size > 1000, complaint(:planner, answer_with("calls", calls)), "1,000 calls")
}

// A unit has 1 to 100 carriages.
data UnitSketch { size: UnitSize, is_closed: Bool, ends_train: Bool }
type UnitSize = Int where 1 <= it <= 100
type UnitSketches = List<UnitSketch> where it.size <= 4

test "a composition is refused just if it has over 500 carriages, however they're spread" (
  sketches: UnitSketches,
  excess: Excess,
) {
  var starts = List<Text>(), units = List<Text>()
  for at in 0..=sketches.size {
    // One more unit makes up the total.
    size = sketches.get(at)?.size else (500 + excess - sketches.sum(sketch => sketch.size))
    is_closed = sketches.get(at)?.is_closed else false
    carriages = List.filled_by(size, number => {
      json.encode(composition.ListedCarriage { number: u32(number), length: 2500, is_closed })
    })

    units.push(object("\"number\":{at},\"carriages\":[{carriages.join(",")}]"))
    if sketches.get(at)?.ends_train else true {
      starts.push(object("\"train\":{at},\"units\":[{units.join(",")}]"))
      units.clear()
    }
  }

  found = complaint(:compositions, answer_with("starts", starts))
  expect_refused_if(excess > 0, found, "500 carriages")
}

test "a code or a name is refused just if it has over 200 bytes, in any letters" (
  letter: Char,
  excess: Excess,
) {
  size = 200 + excess
  text = "{letter}".repeat(size / letter.utf8_size()) + "e".repeat(size % letter.utf8_size())
  for before in [`"GO"`, `"Gouda"`, `"1"`, `"ME"`, `"Meppel"`] {
    answer = full_answer(:planner).replace(before, json.quote(text))
    expect_refused_if(excess > 0, complaint(:planner, answer), "200 bytes")
  }
}

test "a name's bytes are counted once its escapes have been read" {
  size = each(100, 101)
  answer = full_answer(:planner).replace("Assen", `\u00e9`.repeat(size))
  expect_refused_if(size > 100, complaint(:planner, answer), "200 bytes")
}
