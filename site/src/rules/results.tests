test "a brood's best is the most of its endings, and reads back as it was" (
  endings: List<(Brood, Headcount)>,
) {
  var results = Results()
  for (brood, outdoors) in endings { results.record(brood, outdoors) }
  saved = json.decode<Results>(json.encode(results))
  for brood in Brood.all {
    expect saved.best(brood)
      == endings.filter(ending => ending.0 == brood).map(ending => ending.1).max()
  }
}
