import ../rules/paste { Flour }

test "the slide shows every strain that's in a jar, however rare, and no other" (flour: Flour) {
  var batch = Batch {}
  batch.feed(flour, 10, 125, 0)
  for strain in Strain.all {
    expect (cells_shown(batch, strain) > 0) == batch.culture.has(strain)
  }
}
