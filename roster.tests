test "a roster knows its tasks' names and roles" {
  var roster = Roster()
  _ = roster.register("turner", :optional)
  thermostat = roster.register("thermostat", :essential)
  expect roster.names_of(roster.everyone) == ["turner", "thermostat"]
  expect roster.names_of(roster.essential) == ["thermostat"]

  var rest = copy roster.everyone
  rest.remove(thermostat)
  expect roster.names_of(rest) == ["turner"]
}

test "a name can't be used twice" {
  var roster = Roster()
  _ = roster.register("turner", :optional)
  expect roster.register("turner", :essential) fails :duplicate_name
  expect roster.essential.is_empty()
}

test "sixteen tasks fit, and a seventeenth is refused" {
  var roster = Roster()
  for number in 0..16 { _ = roster.register("task {number}", :optional) }
  expect roster.register("one more", :essential) fails :too_many_tasks
  expect roster.names_of(roster.everyone) == List.filled_by(16, number => "task {number}")
}
