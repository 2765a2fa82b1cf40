// Analyzes a policy version when a lead asks, without holding up the other connections. It keeps
// the latest analyses, and uses each until another decision is recorded under its version.

import cores
import lru { Lru }
import server/slots
import ./analysis { Analysis }
import ./evidence
import ./names { Name }
import ./refusal { Refusal }
import ./state { database }

const max_wait = 5m
const max_cached = 4

pub shared port Analyses = Cache { find, keep }

pub data Cached { revision: Int, analysis: Frozen<Analysis> }
pub type Cache { latest: Lru<Text, Cached> }

pub fn Cache.new() -> Cache {
  Cache { latest: Lru.new(max_entries: max_cached, max_weight: max_cached) }
}

// Returns an analysis of that revision or a later one.
pub fn Cache.find(edit self, version: Str, revision: Int) -> Frozen<Analysis>? {
  cached = try @latest.get(version)
  if cached.revision >= revision { cached.analysis } else { none }
}

pub fn Cache.keep(edit self, version: Str, take cached: Cached) {
  _ = @latest.put(version, cached, weight: 1)
}

// The result covers every decision that was confirmed before this call.
pub fn current_analysis(version: Name) -> Frozen<Analysis> {
  needed = database.state().revision(version)
  if Analyses.find(version, needed) is some(found) { return found }

  // One runs at a time, since a large one takes a lot of memory. While we wait, another lead may
  // make the one that we need.
  slots.run_when_free("analysis", () => 1, max_wait, () => {
    Analyses.find(version, needed) else analyze(version)
  }) else fail Refusal.busy
}

fn analyze(version: Name) -> Frozen<Analysis> {
  saved = database.state()
  revision = saved.revision(version)
  found = cores.compute(() => Frozen.of(evidence.gather(saved, version))) else fail Refusal.busy

  // This is a separate call, because work that reads the store can't move to another thread.
  made = cores.compute(() => Frozen.of(analysis.analyze(found))) else fail Refusal.busy
  Analyses.keep(version, Cached { revision, analysis: made })
  made
}
