// The log's entries, and how they read.
import ./judge { Rules, Score, Trial }
import ./policies { Policy }

// A zone's change of policy. `request` counts the heap's requests up to then, and `trials` are the
// ones that `to` won, oldest first.
pub data Switch {
  request: Size,
  zone: Size,
  from: Policy,
  to: Policy,
  rules: Rules,
  trials: List<Trial>,
}

// This is a line for the switch, and an indented one for each trial.
pub Switch is Shown {
  fn text(self) -> Text {
    var text = "request {@request.with_commas()}: zone {@zone} switched from {@from} to {@to}, "
    text.add("which won {@trials.size} trials in a row by at least {@rules.margin_percent}%")
    for trial in @trials {
      if trial.score(@from) is some(held) and trial.score(@to) is some(offered) {
        text.add("\n  {comparison(held, offered, trial.allocations)}")
      } else {
        text.add("\n  a ghost ran out of room")
      }

      if trial.callback > 0 { text.add(", in callback {trial.callback}") }
    }

    text
  }
}

fn comparison(held: Score, offered: Score, allocations: Size) -> Text {
  saved = 100.0 * ratio(held.footprint - offered.footprint, held.footprint)
  var text = "{kib(offered.footprint)} against {kib(held.footprint)} ({saved.to_fixed(1)}% less), "
  text.add("with {ratio(offered.steps, allocations).to_fixed(1)} steps per allocation ")
  text.add("against {ratio(held.steps, allocations).to_fixed(1)}")
  text
}

// A caller can build a Switch of its own, so `whole` may be 0.
fn ratio(part: Int, whole: Size) -> F64 {
  if whole == 0 { 0.0 } else { F64(part) / F64(whole) }
}

fn kib(bytes: Size) -> Text { "{(F64(bytes) / 1024.0).to_fixed(1)} KiB" }
