// Analyzes a policy version when a lead asks, without holding up the other connections.
import cores
import server/slots
import ./analysis { Analysis }
import ./evidence
import ./names { Name }
import ./refusal { Refusal }
import ./state { database }

const max_wait = 5m

// The result covers every decision that was confirmed before this call.
pub fn current_analysis(version: Name) -> Frozen<Analysis> {
  // One runs at a time, since a large one takes a lot of memory.
  slots.run_when_free("analysis", () => 1, max_wait, () => analyze(version)) else fail Refusal.busy
}

fn analyze(version: Name) -> Frozen<Analysis> {
  saved = database.state()
  found = cores.compute(() => Frozen.of(evidence.gather(saved, version))) else fail Refusal.busy

  // This is a separate call, because work that reads the store can't move to another thread.
  cores.compute(() => Frozen.of(analysis.analyze(found))) else fail Refusal.busy
}
