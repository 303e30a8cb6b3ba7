test "a roster knows its tasks' names and roles" {
  var roster = Roster()
  _ = roster.register("turner", :optional)
  thermostat = roster.register("thermostat", :essential)
  expect roster.names_of(roster.everyone) == ["turner", "thermostat"]
  expect roster.names_of(roster.essential) == ["thermostat"]

  var rest = copy roster.everyone
  rest.remove(thermostat)
  expect roster.names_of(rest) == ["turner"]
}

test "a name can't be used twice" {
  var roster = Roster()
  _ = roster.register("turner", :optional)
  expect roster.register("turner", :essential) fails :duplicate_name
  expect roster.essential.is_empty()
}

test "sixteen tasks fit, and a seventeenth is refused" {
  var roster = Roster()
  for number in 0..16 { _ = roster.register("task {number}", :optional) }
  expect roster.register("one more", :essential) fails :too_many_tasks
  expect roster.names_of(roster.everyone) == List.filled_by(16, number => "task {number}")
}

test "a refused deadline or work limit leaves the name and the position free" {
  var roster = Roster()
  _ = roster.register("thermostat", :essential)
  before = copy roster
  role = each(Role.all)
  for deadline in [0, -1, 4_294_967_296] {
    expect roster.register_with_deadline("turner", role, deadline) fails DeadlineError.bad_deadline
  }

  for limit in [0, -1, 101, 4_294_967_297] {
    expect roster.register_with_deadline(
      "turner",
      role,
      100,
      work_limit: limit,
    ) fails DeadlineError.bad_work_limit
  }

  expect roster == before
  turner = roster.register_with_deadline("turner", role, 100, work_limit: 100)
  expect turner.index == 1 and roster.names_of(roster.timed) == ["turner"]
  expect roster.essential.has(turner) == (role == :essential)
}

test "all sixteen tasks may have deadlines, from the least to the most, and need a name each" {
  var roster = Roster()
  deadline = each(1, 4_294_967_295)
  work_limit: Int? = each(none, 1, deadline)
  for number in 0..16 {
    _ = roster.register_with_deadline("task {number}", :optional, deadline, work_limit)
    before = copy roster
    refusal: RosterError = if number < 15 { :duplicate_name } else { :too_many_tasks }
    _ = roster.register_with_deadline("task 0", :essential, 7) catch RosterError(error) {
      expect error == refusal
    }

    expect roster == before
  }

  expect roster.timed == roster.everyone
}

// Returns the words in which the task is refused.
fn refusal_of(take roster: Roster, name: Str, deadline: Int, work_limit: Int) -> Text {
  _ = roster.register_with_deadline(name, :optional, deadline, work_limit) catch e { return "{e}" }
  "not refused"
}

test "a refusal names the deadline first, then the work limit, the roster's size and the name" {
  var roster = Roster()
  _ = roster.register("task 0", :optional)
  expect refusal_of(roster, "task 0", 100, 1) == "two tasks have the same name"

  for number in 1..16 { _ = roster.register("task {number}", :optional) }
  expect refusal_of(roster, "task 0", 0, 0) == "a deadline is from 1 to 4294967295 ticks"
  expect refusal_of(roster, "task 0", 100, 0) == "a work limit is from 1 tick up to the deadline"
  expect refusal_of(roster, "task 0", 100, 1) == "a roster holds at most 16 tasks"
}

// This wouldn't build if `register` could fail in a new way.
test "firmware with no deadlines has only two refusals to handle" {
  var roster = Roster()
  _ = roster.register("turner", :optional)
  _ = roster.register("turner", :optional) catch error {
    match error {
      :too_many_tasks => expect false
      :duplicate_name => {}
    }
  }

  expect roster.timed.is_empty()
}
