const snatch = Highlight { kind: :snatch, tick: 300, analysis: "" }
const drop = Highlight { kind: :drop, tick: 340, analysis: "" }

test "highlights that overlap share the time between them" {
  both = [snatch, drop]
  expect cue(both, snatch) == 250 and cue(both, drop) == 321
  expect discussed(both, 249.0) is none and discussed(both, 320.0) == snatch
  expect featured(both, 391.0) is none and discussed(both, 391.0) == drop
}
