// Puts a run into words.
import ./audit { Audit, Finding }
import ./branch { Outcome }
import ./charges { Charge, charged_branches, offenses_of }
import ./quorums { quorum, tolerated }
import ./replica { Refusal, Request }
import ./simulation { Event, Setup, Simulation }

pub fn heading(setup: Setup) -> List<Text> {
  replicas = setup.replicas.with_noun("replica", "replicas")
  var lines: List<Text> = [
    "{replicas}, {setup.corrupt} corrupt, quorum {quorum(setup.replicas)}, seed {setup.seed}",
  ]
  if setup.corrupt > tolerated(setup.replicas) {
    lines.push("At least a third are corrupt, so the rules aren't promised.")
  }

  lines
}

pub fn event_lines(event: Event) -> List<Text> {
  match event {
    :outcome(branch, outcome) => outcome_lines(branch, outcome)
    :removed(branch) => ["{branch} has lost its key"]
    :cancelled(branch, 0) => ["{branch} has no step to cancel"]
    :cancelled(branch, jobs) => ["{branch} cancelled {jobs.with_noun("step", "steps")}"]
    :stopped(replica) => ["replica {replica + 1} is stopped"]
    :started(replica) => ["replica {replica + 1} is running"]
    :noticed(finding) => [finding_line(finding)]
  }
}

fn outcome_lines(branch: Str, outcome: Outcome) -> List<Text> {
  line = match outcome {
    :wrote(write) => "{branch} wrote {write.text()}"
    :found(record, none) => "{branch} read {record}, which is blank"
    :found(_, some(write)) => "{branch} read {write.text()}"
    :wrote_back(write) => "{branch} read {write.text()}, after writing it back"
    :planted(write, replicas) =>
      "{branch} had {write.text()} stored at {replicas.with_noun("replica", "replicas")}"
    :refused(request, refusal) => "refused: {branch} {attempt(request)}: {refusal.reason}"
    :investigated(record, standing) => return accusation_lines(branch, record, standing)
  }

  [line]
}

fn accusation_lines(branch: Str, record: Str, standing: Set<Charge>) -> List<Text> {
  if standing.is_empty() { return ["{branch} accuses no branch over {record}"] }
  charged_branches(standing).map(accused => {
    "{branch} accuses {accused} over {record}: {offense_list(accused, standing)}"
  })
}

fn offense_list(branch: Str, charges: Set<Charge>) -> Text {
  offenses_of(branch, charges).map(offense => offense.name).join(", ")
}

fn attempt(request: Request) -> Text {
  match request {
    :query(record) => "querying {record}"
    :prepare(proposal) => "preparing {proposal.write.text()}"
    :store(certificate) => "storing {certificate.write.text()}"
    :inquire(record) => "investigating {record}"
  }
}

fn finding_line(finding: Finding) -> Text {
  match finding {
    :certified(write) => "certified: {write.text()}"
    :surfaced(write) => "surfaced: {write.text()}, after {write.writer} was removed"
    :broken(rule, :write(write)) => "RULE BROKEN at {write.text()}: {rule.wording}"
    :broken(rule, :branch(branch)) => "RULE BROKEN for {branch}: {rule.wording}"
  }
}

pub fn summary(simulation: Simulation) -> List<Text> {
  audit = simulation.audit
  surfaced = audit.surfaced.keys().map(write => write.text())
  var lines = section("Accepted versions", accepted_lines(audit))
  lines += section("Refused tricks", refusal_lines(simulation.refusals))
  if simulation.has_investigation { lines += section("Accused branches", accused_lines(audit)) }
  lines += section("Writes that surfaced after a removal", surfaced)
  for (branch, jobs) in simulation.waiting() {
    lines.push("{branch} still has {jobs.with_noun("step", "steps")} waiting for a quorum.")
  }

  traffic = simulation.network.traffic
  lines.push("Messages: {traffic.sent} sent, {traffic.lost} lost, {traffic.repeated} repeated.")
  for rule in audit.broken { lines.push("RULE BROKEN: {rule.wording}.") }
  if audit.broken.is_empty() { lines.push("Every rule held.") }
  lines
}

fn section(title: Str, items: [Text]) -> List<Text> {
  var lines: List<Text> = ["{title}:"]
  for item in items { lines.push("  {item}") }
  if items.is_empty() { lines.push("  none") }
  lines
}

fn accepted_lines(audit: Audit) -> List<Text> {
  in_order = audit.certified.sorted_by(write => (write.record[..], write.number, write.writer[..]))
  in_order.map(write => if audit.is_finished(write) {
    write.text()
  } else {
    "{write.text()} (unfinished)"
  })
}

fn refusal_lines(counts: Map<Refusal, Int>) -> List<Text> {
  Refusal.all.filter_map(refusal => "{try counts.get(refusal)} because {refusal.reason}")
}

fn accused_lines(audit: Audit) -> List<Text> {
  charged_branches(audit.accusations).map(branch => {
    mark = if audit.is_removed(branch) { " (removed)" } else { "" }
    "{branch}: {offense_list(branch, audit.accusations)}{mark}"
  })
}
