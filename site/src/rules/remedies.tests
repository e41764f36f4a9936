import ./edits
import ./fixtures { finished_group }
import ./sample

test "with a way back and a herring to keep, nobody can lose the sample" {
  var game = sample.last_light()
  for dead_end in findings.dead_ends(finished_group(game, 40, seed: 2)) {
    remedy = for_dead_end(dead_end.cause).last() else panic("each has a remedy")
    expect not remedy.is_in(game)
    remedy.apply(edit game)
    expect remedy.is_in(game)
  }

  expect not finished_group(game, 40, seed: 2).standings().has(:doomed)
}

test "a remedy doesn't fit something else that has taken its item's id" {
  played = sample.last_light()
  remedy = Remedy.hint_at_item(sample.iron_key)
  var draft = sample.last_light()
  expect remedy.fits(played, draft)
  edits.remove_item(edit draft, sample.iron_key)
  expect not remedy.fits(played, draft)
  edits.add_item(edit draft, sample.iron_key, none)
  expect not remedy.fits(played, draft)
}
