import cli
import io
import printf
import system
import ./branch
import ./generator { Generator }
import ./network { Faults, Percent }
import ./notary
import ./quorums { quorum }
import ./report
import ./script
import ./simulation { Event, Setup, SimulatedReplicas, Simulation }

// A signature is only made for a request that a branch sends, where it's proved to be in that
// branch's own name. So neither a corrupt replica nor a trick can come by one.
claim never uses notary.Notary.sign except [Simulation.send]

// Only an order takes a branch's key, so a cheat can't stop an honest writer that way.
claim never uses notary.Notary.remove except [Simulation.obey]

// Only an order drops a branch's steps.
claim never uses branch.Branch.cancel except [Simulation.obey]

// Every message leaves by one function, where it's proved that its sender may send it.
claim never uses network.Network.send except [Simulation.post]

// Simulates replicas that protect shared records from cheating writers.
type Command =
  | run(script: cli.FileOrDash, Run)  // play a script, or standard input for -
  | generate(Generate)                // print a made-up script

data Run {
  replicas: SimulatedReplicas = 4,  // how many replicas there are
  corrupt: u32 = 0,                 // how many of them, counting from the last, help the cheats
  loss: Percent = 0,                // the percentage of messages that are lost
  repeats: Percent = 0,             // the percentage of deliveries that are repeated
  seed: u64 = 1,                    // chooses the order of messages, and which go wrong
  expel: Bool,                      // remove each branch that an investigation accuses
}

data Generate {
  lines: Size = 20,                 // how many lines to make up
  replicas: SimulatedReplicas = 4,  // how many replicas the script may stop and start
  seed: u64 = 1,                    // chooses the script
}

Command is cli.Cli
Run is cli.Cli
Generate is cli.Cli

const rule_broken: u8 = 1
const bad_input: u8 = 2

fn main() -> u8 {
  command = cli.read<Command>("register") catch e { return cli.report(e) }
  match command {
    :run(file, options) => run(file, options)
    :generate(options) => generate(options)
  }
}

fn generate(options: Generate) -> u8 {
  var generator = Generator(options.replicas, options.seed)
  generator.each_line(options.lines, line => print(line))
  0
}

fn run(file: cli.FileOrDash, options: Run) -> u8 {
  if options.corrupt >= quorum(options.replicas) {
    return complain("the corrupt replicas can't be a quorum by themselves")
  }

  bytes = io.reader_or_stdin(file.path()).read_all() catch e { return complain("{e}") }
  text = bytes.utf8() else return complain("the script isn't UTF-8")
  lines = script.parse(text, options.replicas) catch e {
    return complain("line {e.line_number}: {e.message}")
  }

  faults = Faults { loss: options.loss, repeats: options.repeats }
  setup = Setup {
    replicas: options.replicas,
    corrupt: options.corrupt,
    faults,
    seed: options.seed,
    expels: options.expel,
  }

  var simulation = Simulation(setup)
  for line in report.heading(setup) { print(line) }
  print("")
  for line in lines {
    print("> {line.text}")
    print_events(simulation.run(line.steps))
  }

  print_events(simulation.finish())

  print("")
  for line in report.summary(simulation) { print(line) }
  if simulation.audit.broken.is_empty() { 0 } else { rule_broken }
}

fn print_events(events: [Event]) {
  for event in events {
    for line in report.event_lines(event) { print("  {line}") }
  }
}

// Names and values come from the script, so they could hold a terminal's control codes.
fn print(line: Str) { Console.print(printf.replace_control_chars(line)) }

fn complain(message: Str) -> u8 {
  io.report(bad_input, "register: {system.unquoted_line(message)}")
}
