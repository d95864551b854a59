// Reads a printed report back, so that it can be compared with the model railway.
import ../model { Parked, Visit }

// The cells of a table's rows, without its headings.
pub fn read_table(text: Str) -> List<List<Text>> {
  text.lines()[1..].map(line => {
    var cells = List<Text>()
    for cell in line.split_text("  ") {
      if not cell.is_blank() { cells.push(cell.trim()) }
    }

    cells
  })
}

pub fn read_paragraphs(report: Str) -> List<Text> {
  var found = List<Text>()
  for paragraph in report.split_text("\n\n") { found.push(paragraph.trim_end()) }
  found
}

// The carriages that a passenger would take these words to mean, in the order that they're named.
pub fn understood(words: Str, here: Visit) -> List<Parked> {
  if words == "any carriage" { return here.cars }
  if words.starts_with("none: ") or words == "none without a move: see below" { return [] }

  var meant = List<Parked>()
  for phrase in words.trim_suffix(" (short platform)").split_text("; ") {
    tokens = phrase.words().list()
    expect tokens[0] == "unit"
    in_unit = here.cars.filter(car => "{car.unit}" == tokens[1])
    if tokens.size == 2 {
      meant.extend(in_unit)
      continue
    }

    expect tokens[2] == if tokens.size == 4 { "carriage" } else { "carriages" }
    expect tokens.size - 3 < in_unit.size
    for number in tokens[3..] {
      car = in_unit.first_where(each => "{each.number}" == number.trim_suffix(","))
      meant.push(car else panic("unit {tokens[1]} has no carriage {number}"))
    }
  }

  meant
}

// The lines about couplings, splits and reversals that a report should have.
pub fn true_changes(here: Visit, ahead: [Visit]) -> List<Text> {
  var sentences = List<Text>()
  for visit in [here] + ahead {
    place = if visit.name == here.name { "here" } else { "at {visit.name}" }
    if visit.arrived.size > 1 {
      numbers = visit.arrived.sorted().map(number => "{number}")
      sentences.push("Trains {numbers.join(" and ")} are coupled {place}.")
    }

    if visit.parts_sent > 1 { sentences.push("The train divides {place}.") }
    for train in visit.reversed.sorted() { sentences.push("Train {train} reverses {place}.") }
  }

  sentences
}
