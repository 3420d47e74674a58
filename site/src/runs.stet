// The three colors, and the twenty-seven runs that can be made of them.
import json { Json }

pub type Color = red | gold | blue
Color is Json

// The colors of three neighboring plates, read from head to tail.
pub data Run { first: Color, second: Color, third: Color }
Run is Json

// They're in the checklist's order, from red-red-red to blue-blue-blue.
pub const all_runs: List<Run> = List.filled_by(27, nth_run)

claim all_runs.size == 27
claim every run: Run { all_runs.has(run) }
claim every index, run in all_runs { checklist_position(run) == index }

pub spec fn checklist_position(run: Run) -> Int {
  9 * Int(run.first) + 3 * Int(run.second) + Int(run.third)
}

fn nth_run(index: Int) -> Run {
  Run { first: Color.all[index / 9], second: Color.all[index / 3 % 3], third: Color.all[index % 3] }
}

pub fn Run.colors(self) -> [Color; 3] { [@first, @second, @third] }

pub fn Run.name(self) -> Text { "{@first.name}-{@second.name}-{@third.name}" }

expect all_runs[5].name() == "red-gold-blue"
