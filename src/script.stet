// Reads a script. Each line has steps that happen at the same time, joined by `&`.
import ./branch { Action, Job }
import ./quorums { ReplicaCount }
import ./writes { Number }

// Something that the institute does.
pub type Order = remove(branch: Text) | stop(replica: Size) | start(replica: Size)

pub type Step = job(branch: Text, Job) | order(Order)
pub data Line { text: Text, steps: List<Step> }

pub data Mistake { line_number: Int, message: Text }
type BadStep { message: Text }

// Leaves out blank lines and comments.
pub fn parse(script: Str, replicas: ReplicaCount) -> List<Line> {
  // A script that's accepted never removes a branch that none of its steps uses.
  claim if succeeds {
    every line in result {
      every step in line.steps {
        if step is :order(:remove(name)) { is_used(name, result) }
      }
    }
  }

  var lines = List<Line>()
  for index, line in script.lines() {
    all_words = line.words().list()
    words = all_words[..all_words.find_where(word => word.starts_with("#")) else all_words.size]
    if words.is_empty() { continue }

    var steps = List<Step>()
    for step in words.split_where(word => word == "&") {
      steps.push(parse_step(step, replicas) catch e {
        fail Mistake { line_number: index + 1, message: e.message }
      })
    }

    lines.push(Line { text: words.join(" "), steps })
  }

  lines
}

// Whether the name does a step, or is impersonated in one.
spec fn is_used(name: Text, lines: [Line]) -> Bool {
  any line in lines {
    any step in line.steps {
      step is :job(branch, job)
        and (branch == name or (job.action is :cheat(:impersonate(_, victim)) and victim == name))
    }
  }
}

fn parse_step(words: [Str], replicas: ReplicaCount) -> Step {
  match words {
    ["remove", branch] => :order(:remove(branch))
    ["stop", replica] => :order(:stop(parse_replica(replica, replicas)))
    ["start", replica] => :order(:start(parse_replica(replica, replicas)))
    [branch, verb, record, ..] =>
      :job(branch, Job { record, action: parse_action(verb, words[3..]) })
    else => fail BadStep {
      message: "expected a step such as `north reads physics` or `remove east`",
    }
  }
}

// Scripts number the replicas from 1.
fn parse_replica(word: Str, replicas: ReplicaCount) -> Size {
  if word.to_int() is some(number) and 1 <= number <= replicas { return number - 1 }
  fail BadStep { message: "expected a replica from 1 to {replicas}, and not `{word}`" }
}

fn parse_number(word: Str) -> Number {
  if word.to_int() is some(number) and number >= 1 { return number }
  fail BadStep {
    message: "expected a version number from 1 to {Int.max_value()}, and not `{word}`",
  }
}

table Verb     | operands: Str {
  reads        | "RECORD"
  writes       | "RECORD VALUE"
  equivocates  | "RECORD VALUE VALUE"
  jumps        | "RECORD VALUE to NUMBER"
  forges       | "RECORD VALUE"
  impersonates | "RECORD VALUE as BRANCH"
  abandons     | "RECORD VALUE"
  stockpiles   | "RECORD VALUE..."
  releases     | "RECORD"
}

// `rest` is the words after the record.
fn parse_action(word: Str, rest: [Str]) -> Action {
  verb = Verb.from_name(word) else {
    known = Verb.all.map(verb => verb.name).join(", ")
    fail BadStep { message: "`{word}` isn't one of: {known}" }
  }

  match (verb, rest) {
    (:reads, []) => :read
    (:writes, [value]) => :write(value)
    (:equivocates, [first, second]) => :cheat(:equivocate(first, second))
    (:jumps, [value, "to", number]) => :cheat(:jump(value, parse_number(number)))
    (:forges, [value]) => :cheat(:forge(value))
    (:impersonates, [value, "as", victim]) => :cheat(:impersonate(value, victim))
    (:abandons, [value]) => :cheat(:abandon(value))
    (:stockpiles, [_, ..]) => :cheat(:stockpile(rest.map(value => Text(value))))
    (:releases, []) => :cheat(:release)
    else => fail BadStep { message: "expected `BRANCH {verb.name} {verb.operands}`" }
  }
}
