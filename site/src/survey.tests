import ./helpers { row_of }

fn names(survey: Survey) -> List<Text> { survey.radiators().map(radiator => radiator.name) }

test "every radiator needs a name of its own, which it keeps when it's changed" {
  var survey = Survey.of("", row_of([12, 12]))
  first = survey.items[0].radiator
  expect survey.put(none, Radiator { ..first, name: "  " }) fails Problem.no_name
  expect survey.put(none, Radiator { ..first, name: "x".repeat(41) }) fails Problem.long_name
  expect survey.put(2, Radiator { ..first, name: " ROOM 0" }) fails Problem.same_name
  survey.put(1, Radiator { ..first, kind: :large })
  survey.put(none, Radiator { ..first, name: " Porch " })
  expect names(survey) == ["Room 0", "Room 1", "Porch"]
  expect survey.items.map(item => (item.id, item.radiator.kind.name))
    == [(1, "large"), (2, "medium"), (3, "medium")]
}

test "the radiators are listed by floor, and then as the pipes reach them" {
  var survey = Survey.of("", row_of([12, 12, 12, 12]))
  survey.move(1, :first, none)
  survey.move(4, :ground, 2)
  expect names(survey) == ["Room 3", "Room 1", "Room 2", "Room 0"]
  survey.move(3, :first, 1)
  survey.remove(2)
  survey.move(2, :first, none)
  expect names(survey) == ["Room 3", "Room 2", "Room 0"]
}

test "a radiator that's added after a removal isn't mistaken for another" {
  var survey = Survey.of("", row_of([12, 12]))
  survey.remove(1)
  survey.put(none, Radiator { ..survey.items[0].radiator, name: "Porch" })
  survey.remove(survey.items[1].id)
  expect names(survey) == ["Room 1"]
}
