import ./teams

test "an analysis is kept until a later revision is needed" {
  var cache = Cache()
  cache.keep("v1", Cached {
    revision: 5,
    analysis: Frozen.of(analysis.analyze(teams.evidence_of([]))),
  })

  expect cache.find("v1", each(4, 5)) is not none
  expect cache.find("v1", 6) is none and cache.find("v2", 0) is none
}
