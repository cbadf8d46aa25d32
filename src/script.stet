// Reads a script. Each line has steps that happen at the same time, joined by `&`.
import ./branch { Action, Job }
import ./quorums { ReplicaCount }
import ./writes { Number }

// Something that the institute does.
pub type Order =
  | remove(branch: Text)
  | cancel(branch: Text)
  | stop(replica: Size)
  | start(replica: Size)

pub type Step = job(branch: Text, Job) | order(Order)
pub data Line { number: Int, text: Text, steps: List<Step> }

pub data Mistake { line_number: Int, message: Text }
type BadStep { message: Text }

// Whether the name does the step, or is impersonated in it.
spec fn Step.uses_name(self, name: Text) -> Bool {
  :job(branch, job) = self else return false
  branch == name or (job.action is :cheat(:impersonate(_, victim)) and victim == name)
}

spec fn is_used(name: Text, lines: [Line]) -> Bool {
  any line in lines {
    any step in line.steps { step.uses_name(name) }
  }
}

spec fn orders_name_used_branches(lines: [Line]) -> Bool {
  every line in lines {
    every step in line.steps {
      if step is :order(:remove(name) | :cancel(name)) { is_used(name, lines) }
    }
  }
}

pub fn parse(script: Str, replicas: ReplicaCount) -> List<Line> {
  // A script that's accepted never removes or cancels a branch that none of its steps uses.
  claim if succeeds { orders_name_used_branches(result) }

  lines = parse_lines(script, replicas)
  check_names(lines)
  lines
}

// A line ends at LF, CR LF or a bare CR. Leaves out blank lines and comments.
fn parse_lines(script: Str, replicas: ReplicaCount) -> List<Line> {
  with_lf = script.replace("\r\n", "\n").replace("\r", "\n")
  var lines = List<Line>()
  for index, line in with_lf.lines() {
    all_words = without_leading_marks(line).words().list()
    words = all_words[..all_words.find_where(word => word.starts_with("#")) else all_words.size]
    if words.is_empty() { continue }

    if words.first_where(word => word.contains(byte_order_mark)) is some(marked) {
      visible = marked.replace(byte_order_mark, "<U+FEFF>")
      fail Mistake {
        line_number: index + 1,
        message: "`{visible}` has a byte order mark, which may only begin a line",
      }
    }

    var steps = List<Step>()
    for step in words.split_where(word => word == "&") {
      steps.push(parse_step(step, replicas) catch e {
        fail Mistake { line_number: index + 1, message: e.message }
      })
    }

    lines.push(Line { number: index + 1, text: words.join(" "), steps })
  }

  lines
}

// Some editors begin a file with one, so joining scripts can put several at the start of any line.
const byte_order_mark = "\u{feff}"

fn without_leading_marks(line: Str) -> Str {
  var rest = line
  while rest.strip_prefix(byte_order_mark) is some(after) { rest = after }
  rest
}

// A name that no step uses is most likely misspelled, and removing or cancelling it would try
// nothing.
fn check_names(lines: [Line]) {
  claim succeeds == orders_name_used_branches(lines)

  used = used_names(lines)
  for line in lines {
    for step in line.steps {
      if step is :order(:remove(name) | :cancel(name)) and not used.has(name) {
        verb = if step is :order(:remove(_)) { "remove" } else { "cancel" }
        fail Mistake {
          line_number: line.number,
          message: "can't {verb} `{name}`, since no step uses it as a branch",
        }
      }
    }
  }
}

fn used_names(lines: [Line]) -> Set<Text> {
  claim every name: Text { result.has(name) == is_used(name, lines) }

  var names = Set<Text>()
  for done, line in lines {
    for at, step in line.steps {
      invariant every name: Text {
        names.has(name)
          == (is_used(name, lines[..done])
            or any earlier in line.steps[..at] { earlier.uses_name(name) })
      }

      :job(branch, job) = step else continue
      names.add(branch)
      if job.action is :cheat(:impersonate(_, victim)) { names.add(victim) }
    }
  }

  names
}

fn parse_step(words: [Str], replicas: ReplicaCount) -> Step {
  match words {
    ["remove", branch] => :order(:remove(branch))
    ["cancel", branch] => :order(:cancel(branch))
    ["stop", replica] => :order(:stop(parse_replica(replica, replicas)))
    ["start", replica] => :order(:start(parse_replica(replica, replicas)))
    [branch, verb, record, ..] =>
      :job(branch, Job { record, action: parse_action(verb, words[3..]) })
    else => fail BadStep {
      message: "expected a step such as `north reads physics` or `remove east`",
    }
  }
}

// Scripts number the replicas from 1.
fn parse_replica(word: Str, replicas: ReplicaCount) -> Size {
  if word.to_int() is some(number) and 1 <= number <= replicas { return number - 1 }
  fail BadStep { message: "expected a replica from 1 to {replicas}, and not `{word}`" }
}

fn parse_number(word: Str) -> Number {
  if word.to_int() is some(number) and number >= 1 { return number }
  fail BadStep {
    message: "expected a version number from 1 to {Int.max_value()}, and not `{word}`",
  }
}

// A stockpile takes any number of values, so it would swallow a step that's joined without a space.
fn parse_stockpiled(word: Str) -> Text {
  if not word.has('&') { return word }
  fail BadStep {
    message: "the stockpile's value `{word}` has `&`, which needs a space on each side",
  }
}

table Verb     | operands: Str {
  reads        | "RECORD"
  writes       | "RECORD VALUE"
  equivocates  | "RECORD VALUE VALUE"
  jumps        | "RECORD VALUE to NUMBER"
  forges       | "RECORD VALUE"
  impersonates | "RECORD VALUE as BRANCH"
  abandons     | "RECORD VALUE"
  stockpiles   | "RECORD VALUE..."
  releases     | "RECORD"
  investigates | "RECORD"
}

// `rest` is the words after the record.
fn parse_action(word: Str, rest: [Str]) -> Action {
  verb = Verb.from_name(word) else {
    known = Verb.all.map(verb => verb.name).join(", ")
    fail BadStep { message: "`{word}` isn't one of: {known}" }
  }

  match (verb, rest) {
    (:reads, []) => :read
    (:writes, [value]) => :write(value)
    (:equivocates, [first, second]) => :cheat(:equivocate(first, second))
    (:jumps, [value, "to", number]) => :cheat(:jump(value, parse_number(number)))
    (:forges, [value]) => :cheat(:forge(value))
    (:impersonates, [value, "as", victim]) => :cheat(:impersonate(value, victim))
    (:abandons, [value]) => :cheat(:abandon(value))
    (:stockpiles, [_, ..]) => :cheat(:stockpile(rest.map(value => parse_stockpiled(value))))
    (:releases, []) => :cheat(:release)
    (:investigates, []) => :investigate
    else => fail BadStep { message: "expected `BRANCH {verb.name} {verb.operands}`" }
  }
}
