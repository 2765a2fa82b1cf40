// Analyzes a policy version when a lead asks, without holding up the other connections. It keeps
// the latest analyses, and uses each until its version gets another decision or a rename.

import cores
import lru { Lru }
import server/saved_state
import server/slots
import ./analysis { Analysis }
import ./evidence { Evidence }
import ./gathering
import ./names { Name }
import ./refusal { Refusal }
import ./state { database, State }

const max_wait = 5m
const max_cached = 4

pub port Analyses {
  // Returns an analysis of that version, at that revision or a later one.
  find(version: Str, revision: Int) -> Frozen<Analysis>?
    claim if result is some(found) {
      found.evidence.version == version and found.evidence.revision >= revision
    }

  keep(made: Frozen<Analysis>)
}

pub shared type Cache { latest: Lru<Text, Frozen<Analysis>> }
  claim lru.is_well_formed(@latest)
  claim every version: Text {
    if lru.value_of(@latest, version) is some(kept) { kept.evidence.version == version }
  }

pub fn Cache.new() -> Cache {
  Cache { latest: Lru.new(max_entries: max_cached, max_weight: max_cached) }
}

pub Cache is Analyses {
  fn find(edit self, version: Str, revision: Int) -> Frozen<Analysis>? {
    kept = try @latest.get(version)
    if kept.evidence.revision >= revision { kept } else { none }
  }

  fn keep(edit self, made: Frozen<Analysis>) {
    _ = @latest.put(made.evidence.version, made, weight: 1)
  }
}

// The result covers every decision and rename that was confirmed before this call.
pub fn current_analysis(version: Name) -> Frozen<Analysis> {
  claim if succeeds { is_current(result.evidence, version) }

  needed = database.state().revision(version)
  if Analyses.find(version, needed) is some(found) { return found }

  // One runs at a time, since a large one takes a lot of memory. While we wait, another lead may
  // make the one that we need.
  slots.run_when_free("analysis", () => 1, max_wait, () => {
    Analyses.find(version, needed) else analyze(version)
  }) else fail Refusal.busy
}

// Whether it's of this version, and no older than a state that was read during this call.
spec fn is_current(found: Evidence, version: Name) -> Bool {
  found.version == version and any saved_state.Database<State>.state(_) returned saved {
    found.revision >= saved.revision_of(version)
  }
}

fn analyze(version: Name) -> Frozen<Analysis> {
  claim if succeeds { is_current(result.evidence, version) }

  // What's analyzed is just what was gathered from the store.
  claim before analysis.analyze(given) {
    any gathering.gather(source, _) returned gathered {
      identical(gathered, given.value)
        and any saved_state.Database<State>.state(_) returned stored {
          identical(stored.value, source)
        }
    }
  }

  saved = database.state()
  found = cores.compute(() => Frozen.of(gathering.gather(saved, version))) else fail Refusal.busy
  prove found.version == version

  // This is a separate call, because work that reads the store can't move to another thread.
  made = cores.compute(() => Frozen.of(analysis.analyze(found))) else fail Refusal.busy
  prove made.evidence.version == version
  Analyses.keep(made)
  made
}
