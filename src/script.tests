fn steps_of(line: Str) -> List<Step> { parse(line, replicas: 4).flat_map(parsed => parsed.steps) }

fn job(branch: Str, action: Action) -> Step { :job(branch, Job { record: "physics", action }) }

fn mistake_in(script: Str) -> Text {
  _ = parse(script, replicas: 4) catch e { return "{e.line_number}: {e.message}" }
  "no mistake"
}

test "each kind of step is read" {
  expect steps_of("north reads physics") == [job("north", :read)]
  expect steps_of("stop writes physics A#B") == [job("stop", :write("A#B"))]
  expect steps_of("remove east & stop 1 & start 4")
    == [:order(:remove("east")), :order(:stop(0)), :order(:start(3))]
}

test "each trick is read" {
  expect steps_of("e equivocates physics A B") == [job("e", :cheat(:equivocate("A", "B")))]
  expect steps_of("e jumps physics A to 99") == [job("e", :cheat(:jump("A", 99)))]
  expect steps_of("e forges physics A") == [job("e", :cheat(:forge("A")))]
  expect steps_of("e impersonates physics A as n") == [job("e", :cheat(:impersonate("A", "n")))]
  expect steps_of("e abandons physics A") == [job("e", :cheat(:abandon("A")))]
  expect steps_of("e stockpiles physics A B") == [job("e", :cheat(:stockpile(["A", "B"])))]
  expect steps_of("e releases physics") == [job("e", :cheat(:release))]
  expect mistake_in("e stockpiles physics") == "1: expected `BRANCH stockpiles RECORD VALUE...`"
  expect mistake_in("e jumps physics A to {each("0", "x", "9223372036854775808")}")
    .starts_with("1: expected a version number from 1 to")
}

test "comments, blank lines and extra spaces are left out" {
  lines = parse("# a comment\n\n  stop \t 2  # and & another\r\n", replicas: 4)
  expect lines == [Line { text: "stop 2", steps: [:order(:stop(1))] }]
}

test "a mistake is reported with its line" {
  expect mistake_in("\n# fine\nnorth writes physics") == "3: expected `BRANCH writes RECORD VALUE`"
  expect mistake_in("north reads physics twice") == "1: expected `BRANCH reads RECORD`"
  expect mistake_in("north eats physics").starts_with("1: `eats` isn't one of: reads, writes")

  replica = each("0", "5", "-1", "two", "99999999999999999999")
  expect mistake_in("stop {replica}") == "1: expected a replica from 1 to 4, and not `{replica}`"
}

test "a step can't be empty or cut short" {
  expect mistake_in(each("&", "stop 1 &", "& stop 1", "stop 1 & & stop 2", "north reads"))
    == "1: expected a step such as `north reads physics` or `remove east`"
}
