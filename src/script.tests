fn steps_of(line: Str) -> List<Step> { parse(line, replicas: 4).flat_map(parsed => parsed.steps) }

fn job(branch: Str, action: Action) -> Step { :job(branch, Job { record: "physics", action }) }

fn mistake_in(script: Str) -> Text {
  _ = parse(script, replicas: 4) catch e { return "{e.line_number}: {e.message}" }
  "no mistake"
}

test "each kind of step is read" {
  expect steps_of("north reads physics") == [job("north", :read)]
  expect steps_of("north investigates physics") == [job("north", :investigate)]
  expect steps_of("stop writes physics A#B") == [job("stop", :write("A#B"))]
  expect steps_of("remove east & stop 1 & start 4 & east reads physics")
    == [:order(:remove("east")), :order(:stop(0)), :order(:start(3)), job("east", :read)]
}

test "a cancel is read, and so is a step by a branch called cancel" {
  expect steps_of("cancel cancel & cancel reads physics")
    == [:order(:cancel("cancel")), job("cancel", :read)]
}

test "each trick is read" {
  expect steps_of("e equivocates physics A B") == [job("e", :cheat(:equivocate("A", "B")))]
  expect steps_of("e jumps physics A to 99") == [job("e", :cheat(:jump("A", 99)))]
  expect steps_of("e forges physics A") == [job("e", :cheat(:forge("A")))]
  expect steps_of("e impersonates physics A as n") == [job("e", :cheat(:impersonate("A", "n")))]
  expect steps_of("e abandons physics A") == [job("e", :cheat(:abandon("A")))]
  expect steps_of("e stockpiles physics A B") == [job("e", :cheat(:stockpile(["A", "B"])))]
  expect steps_of("e releases physics") == [job("e", :cheat(:release))]
  expect mistake_in("e stockpiles physics") == "1: expected `BRANCH stockpiles RECORD VALUE...`"
  expect mistake_in("e jumps physics A to {each("0", "x", "9223372036854775808")}")
    .starts_with("1: expected a version number from 1 to")
}

test "comments, blank lines and extra spaces are left out" {
  lines = parse("# a comment\n\n  stop \t 2  # and & another\r\n", replicas: 4)
  expect lines == [Line { number: 3, text: "stop 2", steps: [:order(:stop(1))] }]
}

test "a mistake is reported with its line" {
  expect mistake_in("\n# fine\nnorth writes physics") == "3: expected `BRANCH writes RECORD VALUE`"
  expect mistake_in("north reads physics twice") == "1: expected `BRANCH reads RECORD`"
  expect mistake_in("north investigates physics east") == "1: expected `BRANCH investigates RECORD`"
  expect mistake_in("north eats physics").starts_with("1: `eats` isn't one of: reads, writes")

  replica = each("0", "5", "-1", "two", "99999999999999999999")
  expect mistake_in("stop {replica}") == "1: expected a replica from 1 to 4, and not `{replica}`"
}

test "a step can't be empty or cut short" {
  expect mistake_in(each("&", "stop 1 &", "& stop 1", "stop 1 & & stop 2", "north reads"))
    == "1: expected a step such as `north reads physics` or `remove east`"
}

// With so few names, a drawn script often has one in several roles.
type Name = east | capital | north

fn Name.word(self) -> Text {
  if self is :capital { "East" } else { @name }
}

type Phrase =
  | removal(Name)
  | cancel(Name)
  | write(branch: Name, record: Name, value: Name)
  | impersonation(branch: Name, record: Name, value: Name, victim: Name)
  | stockpile(branch: Name, last_value: Name)  // Its values look like an impersonation.

fn Phrase.text(self) -> Text {
  match self {
    :removal(name) => "remove {name.word()}"
    :cancel(name) => "cancel {name.word()}"
    :write(branch, record, value) => "{branch.word()} writes {record.word()} {value.word()}"
    :impersonation(branch, record, value, victim) =>
      "{branch.word()} impersonates {record.word()} {value.word()} as {victim.word()}"
    :stockpile(branch, last_value) => "{branch.word()} stockpiles physics A as {last_value.word()}"
  }
}

fn Phrase.has_branch(self, name: Name) -> Bool {
  match self {
    :removal(_) | :cancel(_) => false
    :write(branch, _, _) | :stockpile(branch, _) => branch == name
    :impersonation(branch, _, _, victim) => branch == name or victim == name
  }
}

type Phrases = List<Phrase> where it.size <= 2
type DrawnLine { phrases: Phrases, comment: Phrase? }
type DrawnScript = List<DrawnLine> where it.size <= 5

fn DrawnLine.text(self) -> Text {
  steps = @phrases.map(phrase => phrase.text()).join(" & ")
  if @comment is some(comment) { "{steps} # {comment.text()}" } else { steps }
}

fn first_unused_name(lines: DrawnScript) -> Text {
  for index, line in lines {
    for phrase in line.phrases {
      (verb, name) = match phrase {
        :removal(named) => ("remove", named)
        :cancel(named) => ("cancel", named)
        else => continue
      }

      if lines.any(other => other.phrases.any(step => step.has_branch(name))) { continue }
      return "{index + 1}: can't {verb} `{name.word()}`, since no step uses it as a branch"
    }
  }

  "no mistake"
}

test "a script is refused for its first removal or cancel of an unused name, and no other" (
  lines: DrawnScript,
) {
  script = lines.map(line => "{line.text()}\n").join("")
  expect mistake_in(script) == first_unused_name(lines)

  // A step that can't be read is reported instead, even though it comes later.
  expect mistake_in("{script}east reads physics twice")
    == "{lines.size + 1}: expected `BRANCH reads RECORD`"
}

table Ending | text: Str {
  lf         | "\n"
  cr_lf      | "\r\n"
  cr         | "\r"
}

table Content | text: Str {
  empty       | ""
  space       | " "
  comment     | "# east cheats"
  stockpile   | "east stockpiles physics A"
  commented   | "north reads physics # and waits"
  removal     | "remove east"
  unreadable  | "north reads"
}

fn answer_to(script: Str) -> (List<Line>, Mistake?) {
  lines = parse(script, replicas: 4) catch e { return ([], e) }
  (lines, none)
}

// An LF straight after a CR would be part of that ending, so such an empty line gets a space.
fn add_line(edit script: Text, line: Str, ending: Ending) {
  if script.ends_with("\r") and line.is_empty() and ending is :lf { script.add(" ") }
  script.add("{line}{ending.text}")
}

type EndedLines = List<(Content, Ending)> where it.size <= 6

test "a script is read the same, whichever ending each line has" (
  lines: EndedLines,
  last: Content,
) {
  var mixed = "", plain = ""
  for (content, ending) in lines {
    add_line(edit mixed, content.text, ending)
    plain.add("{content.text}\n")
  }

  byte_order_mark = each("", "\u{feff}")
  expect answer_to("{byte_order_mark}{mixed}{last.text}") == answer_to("{plain}{last.text}")
}

test "each ending counts as one line" {
  expect mistake_in("\n\r\r\n\r\n\n\rnorth reads").starts_with("7: ")
}

type MarkCount = u8 where it <= 3
type MarkedLines = List<(MarkCount, Content, Ending)> where it.size <= 6

test "a script is read the same, however many byte order marks begin each line" (
  lines: MarkedLines,
) {
  var marked = "", plain = ""
  for (marks, content, ending) in lines {
    add_line(edit marked, "\u{feff}".repeat(marks) + content.text, ending)
    plain.add("{content.text}\n")
  }

  expect answer_to(marked) == answer_to(plain)
}

test "a byte order mark later in a line is a mistake on that line, unless it's in a comment" (
  phrases: Phrases,
  comment: Phrase?,
) {
  line = " {DrawnLine { phrases, comment }.text()}"
  for at in 1..=line.size {
    script = "east reads physics\n{line[..at]}\u{feff}{line[at..]}"
    if line[..at].has('#') {
      expect answer_to(script) == answer_to("east reads physics\n{line}")
    } else {
      mistake = mistake_in(script)
      expect mistake.starts_with("2: ") and mistake.contains("byte order mark")
    }
  }
}

test "other invisible characters are part of their word" {
  invisible = each("\u{200b}", "\u{200d}", "\u{2060}", "\u{a0}")
  expect steps_of("{invisible}east writes physics A{invisible}")
    == [job("{invisible}east", :write("A{invisible}"))]
}

table Joint   | text: Str {
  spaced      | " & "
  none_before | "& "
  none_after  | " &"
  none_at_all | "&"
}

type JoinedPhrases = List<(Joint, Phrase)> where it.size <= 3

test "a line keeps all its steps, or is refused if a space is missing beside an ampersand" (
  first: Phrase,
  rest: JoinedPhrases,
) {
  line = first.text() + rest.map(((joint, phrase)) => "{joint.text}{phrase.text()}").join("")
  (lines, mistake) = answer_to("east reads k & East reads k & north reads k\n{line}")
  if rest.all(((joint, _)) => joint is :spaced) {
    expect mistake is none and lines[1].steps.size == 1 + rest.size
  } else {
    expect mistake?.line_number == 2
  }
}

test "a stockpile is refused for its first value that has an ampersand anywhere" {
  value = each("B&", "&B", "B&C", "&&", "B&#")
  expect mistake_in("east stockpiles R&D {each("", "A ")}{value}{each("", " remove east", " C&")}")
    == "1: the stockpile's value `{value}` has `&`, which needs a space on each side"
}
