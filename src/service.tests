test "a list is read to its last page" {
  var ids = List<Text>()
  list_all(edit ids, after => match after {
    "" => Page { inspections: ["a", "b"], has_more: true }
    "b" => Page { inspections: ["c"], has_more: false }
    else => fail error.other("there's no such page")
  })

  expect ids == ["a", "b", "c"]
}

test "a list that never moves on is refused" {
  var ids = List<Text>()
  expect list_all(edit ids, _ => Page { inspections: ["a"], has_more: true }) fails _
  expect list_all(edit ids, _ => Page { inspections: [], has_more: true }) fails _
}
