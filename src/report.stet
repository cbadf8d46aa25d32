// Puts a run into words.
import ./branch { Outcome }
import ./quorums { quorum }
import ./replica { Request }
import ./script { Order }
import ./simulation { Event, Setup, Simulation }

pub fn heading(setup: Setup) -> Text {
  "{setup.replicas.with_noun("replica", "replicas")}, quorum {quorum(setup.replicas)}, seed {setup.seed}"
}

pub fn event_line(event: Event) -> Text {
  match event {
    :outcome(branch, outcome) => outcome_line(branch, outcome)
    :obeyed(order) => order_line(order)
  }
}

fn outcome_line(branch: Str, outcome: Outcome) -> Text {
  match outcome {
    :wrote(write) => "{branch} wrote {write.text()}"
    :found(record, none) => "{branch} read {record}, which is blank"
    :found(_, some(write)) => "{branch} read {write.text()}"
    :wrote_back(write) => "{branch} read {write.text()}, after writing it back"
    :refused(request, refusal) => "refused: {branch} {attempt(request)}: {refusal.reason}"
  }
}

fn attempt(request: Request) -> Text {
  match request {
    :query(record) => "querying {record}"
    :prepare(proposal) => "preparing {proposal.write.text()}"
    :store(certificate) => "storing {certificate.write.text()}"
  }
}

fn order_line(order: Order) -> Text {
  match order {
    :remove(branch) => "{branch} has lost its key"
    :stop(replica) => "replica {replica + 1} is stopped"
    :start(replica) => "replica {replica + 1} is running"
  }
}

pub fn summary(simulation: Simulation) -> List<Text> {
  traffic = simulation.network.traffic
  var lines = List<Text>()
  for (branch, jobs) in simulation.waiting() {
    lines.push("{branch} still has {jobs.with_noun("step", "steps")} waiting for a quorum.")
  }

  lines.push("Messages: {traffic.sent} sent, {traffic.lost} lost, {traffic.repeated} repeated.")
  lines
}
