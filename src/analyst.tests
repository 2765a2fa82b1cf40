import ./evidence { Evidence }
import ./teams

fn analysis_of(version: Name, revision: Int) -> Frozen<Analysis> {
  empty = teams.evidence_of([])
  Frozen.of(analysis.analyze(Frozen.of(Evidence { ..empty.value, version, revision })))
}

test "an analysis is kept until a later revision is needed" with Analyses = Cache() {
  Analyses.keep(analysis_of("v1", 5))
  expect Analyses.find("v1", each(4, 5)) is not none
  expect Analyses.find("v1", 6) is none and Analyses.find("v2", 0) is none
}
