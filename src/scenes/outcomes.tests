// The ways that a run of the command can end.
import server/scenarios { CommandResult }

// What was printed by a run that has to have given positions, with no complaint.
pub fn advice_in(run: CommandResult) -> Text {
  expect run.exit_code == 0 and run.stderr == ""
  run.stdout
}

// It's the advice at Gouda for this revision of the fake services' northbound train.
pub fn has_positions(run: CommandResult, revision: Int) -> Bool {
  run.exit_code == 0
    and run.stdout.contains("Leeuwarden  10:00  B C    unit {500 + revision}\n")
    and run.stdout.contains("Groningen   10:00  A      unit {400 + revision}\n")
}

pub fn lacks_positions(run: CommandResult) -> Bool {
  // A unit might be named by its number alone. Each of the northbound train's and the demo's, such
  // as 407, 507, 4011 and 4240, has one of these in it, and none of their times or trains does.
  unit_digits: List<Str> = ["40", "50"]
  headings: List<Str> = ["Zone", "Carriage", "Unit"]
  run.exit_code == 4
    and run.stdout.contains("No positions are given")
    and run.stdout.contains("Groningen")
    and not (headings + unit_digits).any(word => run.stdout.contains(word))
}

pub fn lacks_composition(run: CommandResult, reason: Str) -> Bool {
  lacks_positions(run)
    and run.stdout.contains(
      "No positions are given, because the train's composition isn't available."
    )
    and run.stderr.contains(reason)
}

pub fn lacks_plan(run: CommandResult, reason: Str) -> Bool {
  run.exit_code == 3 and run.stdout == "" and run.stderr.contains(reason)
}

pub fn refused(exit_code: u8, message: Str) -> CommandResult {
  CommandResult { exit_code, stderr: "which-carriage: {message}\n" }
}
