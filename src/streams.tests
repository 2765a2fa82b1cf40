// Takes streams of decisions through the store to an analysis, for tests of the reports.
import ./analysis { Analysis }
import ./decision { Decision }
import ./gathering
import ./names { Name }
import ./policy { Policy }
import ./state { State }

// The server's clock. No decision in a stream is later.
pub const now = Moment.epoch() + 48h

pub const versions: List<Name> = ["v1", "v1.1"]

// Each of the versions has the categories c0, c1 and c2. None of the decisions may be refused.
pub fn state_after(decisions: [Decision]) -> State {
  var state = State.new()
  for version in versions { state.declare(version, Policy(["c0", "c1", "c2"])) }
  expect state.record_all(decisions, now).all(receipt => receipt is not :refused(_))
  state
}

pub fn analysis_of(state: State, version: Name = "v1") -> Analysis {
  analysis.analyze(Frozen.of(gathering.gather(state, version)))
}

pub fn analysis_after(decisions: [Decision]) -> Analysis { analysis_of(state_after(decisions)) }
