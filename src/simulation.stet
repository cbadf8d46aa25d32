// Runs branches and replicas over the network. The same setup and steps always give the same run.
part proofs/simulation/messages_in_flight
part proofs/simulation/honest_service
part proofs/simulation/fair_accusations
part proofs/simulation/cancels

import random { Rng }
import ./audit { Audit, Finding }
import ./branch {
  Branch, Effect, Job, Outcome, answer_is_timely, request_is_valid, signature_is_in_turn,
}
import ./charges { Charge, charged_branches }
import ./cluster { Cluster, signs_in_turn }
import ./corrupt { Conspiracy }
import ./network { Faults, Network }
import ./quorums { quorum }
import ./replica { Refusal, Reply, Request }
import ./round { Ask }
import ./script { Order, Step }

// The rules hold for any number, but a run's time grows with the square of it.
pub type SimulatedReplicas = Int where 1 <= it <= 1000

pub data Setup {
  replicas: SimulatedReplicas = 4,
  corrupt: Size = 0,
  faults: Faults = Faults {},
  seed: u64 = 1,
  expels: Bool = false,  // whether an accused branch is removed
}

pub type Event =
  | outcome(branch: Text, Outcome)
  | removed(branch: Text)
  | cancelled(branch: Text, jobs: Size)
  | stopped(replica: Size)
  | started(replica: Size)
  | noticed(Finding)

type Body = request(Request) | reply(Reply)
type Packet { branch: Text, replica: Size, round: Int, body: Body }

pub type Simulation {
  cluster: Cluster,
  conspiracy: Conspiracy = Conspiracy(),
  pub readonly network: Network<Packet>,
  pub readonly audit: Audit,
  rng: Rng,
  expels: Bool,
  stopped: Set<Size> = Set(),
  branches: Map<Text, Branch> = Map(),
  busy: Set<Text> = Set(),     // the branches that have jobs left, and may get further with them
  stalled: Set<Text> = Set(),  // those that can't until a replica starts
  events: List<Event> = [],
  pub readonly refusals: Map<Refusal, Int> = Map(),  // how many tricks failed for each reason
  pub readonly has_investigation: Bool = false,      // even one that's still waiting for its turn
}
  claim every name, branch in @branches { branch.name == name and branch.is_sound(@cluster) }
  claim every signature in @cluster.notary.signatures { @branches.has(signature.write.writer) }
  claim every packet in @network.in_flight { is_accounted_for(packet, @branches, @cluster) }
  claim every name, branch in @branches {
    if branch.is_innocent(@cluster) { signs_in_turn(name, @cluster.notary) }
  }
  claim replicas_charge_only_cheats(@branches, @cluster)
  claim blames_only_cheats(@audit.accusations, @branches, @cluster)
  claim every method { @cluster.follows(old @cluster) }
  claim every method {
    if all_keep_working(old @branches) { all_keep_working(@branches) }
  }

pub fn Simulation.new(setup: Setup) -> Simulation {
  claim all_keep_working(result.branches)

  Simulation {
    cluster: Cluster(setup.replicas, setup.corrupt),
    network: Network.new(setup.faults),
    audit: Audit(quorum(setup.replicas)),
    rng: random.new(setup.seed),
    expels: setup.expels,
  }
}

// Runs steps at the same time, until every job has ended or is waiting for stopped replicas.
// Messages that nobody is waiting for stay in flight, and arrive during later steps.
pub fn Simulation.run(edit self, steps: [Step]) -> List<Event> {
  var orders = Deque<Order>()
  for step in steps {
    match step {
      :job(branch, job) => @assign(branch, job)
      :order(order) => orders.push_back(order)
    }
  }

  while orders.pop_front() is some(order) { @obey_during_work(order) }
  while @advance() {}
  replace(edit @events, [])
}

// Delivers the messages that are still in flight after the last step.
pub fn Simulation.finish(edit self) -> List<Event> {
  while @deliver() {}
  replace(edit @events, [])
}

// The branches whose jobs are waiting for stopped replicas, and how many jobs each has.
pub fn Simulation.waiting(self) -> List<(Text, Size)> {
  @stalled.keys().sorted().map(name => (name, @branches[name].unfinished_jobs()))
}

fn Simulation.assign(edit self, name: Str, job: Job) {
  if job.action is :investigate { @has_investigation = true }
  effects = @branches.get_or_insert_by(name, () => Branch(name)).assign(job, @cluster)
  if not @stalled.has(name) { @busy.add(name) }
  @carry_out(name, effects)
}

// Each order takes effect at a random point in the work. A write takes six messages a replica.
fn Simulation.obey_during_work(edit self, order: Order) {
  var delay = @rng.below(6 * @cluster.notary.replicas)
  while delay > 0 and @advance() { delay -= 1 }
  @obey(order)
}

fn Simulation.obey(edit self, order: Order) {
  // A removal takes the key of the branch that it names, and no order takes any other.
  claim every name: Text {
    @cluster.notary.removed.has(name)
      == (order == :remove(name) or (old @cluster).notary.removed.has(name))
  }

  // A cancel drops all the jobs of the branch that it names, and no order touches any other branch.
  claim if order is :cancel(name) {
    @has_cancelled(name, old self)
  } else {
    identical(@branches, old @branches)
  }

  match order {
    :remove(branch) => {
      @cluster.remove(branch)
      proof nothing_is_upset(@branches, @network.in_flight, old @cluster, @cluster)
      @audit.note_removal(branch)
      @events.push(:removed(branch))
    }
    :cancel(branch) => @cancel(branch)
    :stop(replica) => {
      @stopped.add(replica)
      @events.push(:stopped(replica))
    }
    :start(replica) => {
      _ = @stopped.swap_remove(replica)
      @busy.add_all(replace(edit @stalled, Set()))
      @events.push(:started(replica))
    }
  }
}

// The branch may have had no job yet. Its messages that are in flight still arrive.
fn Simulation.cancel(edit self, name: Str) {
  claim @has_cancelled(name, old self)

  jobs = if edit @branches.get(name) is some(branch) { branch.cancel(@cluster) } else { 0 }
  _ = @busy.swap_remove(name)
  _ = @stalled.swap_remove(name)
  @events.push(:cancelled(name, jobs))
}

// Returns false if no job can go any further.
fn Simulation.advance(edit self) -> Bool {
  if @busy.is_empty() { return false }
  if not @deliver() { @retry() }
  true
}

fn Simulation.post(edit self, take packet: Packet) {
  proved require is_accounted_for(packet, @branches, @cluster)

  // A branch that has lost its key sends nothing more for a cancelled write.
  proved require if packet.body is :request(request)
      and @cluster.notary.removed.has(packet.branch) {
    @branches.get(packet.branch) is some(sender) and sender.is_for_its_job(request, @cluster)
  }

  @network.send(packet, edit @rng)
}

// Delivers one message, or returns false if there's none.
fn Simulation.deliver(edit self) -> Bool {
  packet = @network.next(edit @rng) else return false
  Packet { branch, replica, round, body } = take packet
  match body {
    :request(request) => if not @stopped.has(replica) {
      spec asked = @cluster
      proof request_is_valid(@branches[branch], round, request, asked)
      reply = @answer(replica, branch, request)
      proof answer_is_timely(@branches[branch], round, request, replica, reply, asked)
      @post(Packet { branch, replica, round, body: :reply(reply) })
    }
    :reply(reply) => {
      effects = @branches[branch].receive(round, replica, reply, @stopped, @cluster)
      @carry_out(branch, effects)
      @move_on(branch)
    }
  }

  true
}

fn Simulation.answer(edit self, replica: Size, sender: Str, request: Request) -> Reply {
  proved require not @stopped.has(replica)
  proved require @branches.get(sender) is some(asker) and asker.may_send(request, @cluster)
  claim identical(@branches, old @branches) and @cluster.follows(old @cluster)
  claim if @cluster.is_honest(replica) and (old @cluster).is_valid(request) {
    result is not :refused(_)
  }

  claim if request is :query(record) and result is :newest(held) {
    (old @cluster).is_up_to_date(replica, record, held?.write)
  }

  claim if request is :inquire(record) and result is :charges(made) {
    @cluster.may_have_made(replica, record, made, began: old @cluster)
  }

  reply = if @cluster.is_honest(replica) {
    @cluster.deliver(replica, sender, request)
  } else {
    @conspiracy.answer(replica, request, @audit, edit @cluster, edit @rng)
  }

  proof nothing_is_upset(@branches, @network.in_flight, old @cluster, @cluster)
  if reply is :endorsed and request.subject() is some((stage, write)) {
    @audit.note_endorsement(replica, stage, write)
    @log_findings()
  }

  reply
}

// A quiet network stands for a timeout. A branch stalls if it has nobody left to ask in its round.
fn Simulation.retry(edit self) {
  for name in @busy.keys() {
    effects = @branches[name].retry(@stopped, @cluster)
    if effects.is_empty() and @branches[name].is_in_a_round() {
      @stall(name)
    } else {
      @carry_out(name, effects)
      @move_on(name)
    }
  }
}

// A branch that's out of its round begins the job whose turn it is, or has no more to do.
fn Simulation.move_on(edit self, name: Str) {
  claim @branches.get(name) is some(moved) and moved.keeps_working()
  claim every other: Text {
    if other != name { identical(@branches.get(other), (old @branches).get(other)) }
  }

  edit member = @branches[name]
  if member.is_in_a_round() { return }
  effects = member.begin_job(@cluster)
  if effects.is_empty() { _ = @busy.swap_remove(name) } else { @carry_out(name, effects) }
}

fn Simulation.stall(edit self, branch: Str) {
  _ = @busy.swap_remove(branch)
  @stalled.add(branch)
  running = @cluster.notary.all_replicas().filter(replica => not @stopped.has(replica))
  @audit.note_stall(branch, honest_running: running.count(replica => @cluster.is_honest(replica)))
  @log_findings()
}

fn Simulation.carry_out(edit self, branch: Str, effects: [Effect]) {
  proved require @branches.get(branch) is some(sender) and sender.asks_all(effects, @cluster)
  proved require every effect in effects {
    if effect is :report(:investigated(_, standing)) {
      blames_only_cheats(standing, @branches, @cluster)
    }
  }

  claim identical(@branches, old @branches)

  for effect in effects {
    invariant @branches[branch].asks_all(effects, @cluster)

    match effect {
      :began(job) => {
        @audit.note_start(branch, job.record)
        if job.action is :cheat(_) { @audit.note_trick(branch) }
      }
      :send(round, ask) => @send(branch, round, ask)
      :report(outcome) => @log_outcome(branch, outcome)
    }
  }
}

fn Simulation.send(edit self, branch: Str, round: Int, ask: Ask) {
  proved require @branches.get(branch) is some(sender) and sender.may_ask(round, ask, @cluster)
  claim identical(@branches, old @branches)
  claim @cluster.notary.removed == (old @cluster).notary.removed

  // Nobody can sign in another branch's name.
  claim every signature in @cluster.notary.signatures {
    (old @cluster).notary.signatures.has(signature) or signature.write.writer == branch
  }

  if ask.request is :prepare(proposal) {
    @audit.note_proposal(branch, proposal.write)

    // A branch holds only its own key.
    if proposal.write.writer == branch {
      spec unsigned = @cluster
      @cluster.sign(proposal)
      proof signature_is_in_turn(@branches[branch], round, proposal, unsigned, @cluster)
      proof nothing_is_upset(@branches, @network.in_flight, unsigned, @cluster)
    }
  }

  for replica in ask.replicas {
    @post(Packet { branch, replica, round, body: :request(ask.request) })
  }
}

fn Simulation.log_outcome(edit self, branch: Str, outcome: Outcome) {
  proved require if outcome is :investigated(_, standing) {
    blames_only_cheats(standing, @branches, @cluster)
  }

  claim identical(@branches, old @branches)

  match outcome {
    :wrote(write) => @audit.note_write(branch, write)
    :found(_, newest) => @audit.note_read(branch, newest)
    :wrote_back(write) => @audit.note_read(branch, write)
    :planted(_, _) => {}
    :investigated(_, standing) => @audit.note_accusations(standing)
    :refused(_, refusal) => {
      @audit.note_refusal(branch)
      if not @audit.is_honest(branch) { @refusals.increment(refusal) }
    }
  }

  @log_findings()
  @events.push(:outcome(branch, outcome))
  if @expels and outcome is :investigated(_, standing) { @expel(standing) }
}

fn Simulation.expel(edit self, standing: Set<Charge>) {
  proved require blames_only_cheats(standing, @branches, @cluster)
  claim identical(@branches, old @branches)

  // It takes the key of each accused branch, and of no other.
  claim every name: Text {
    @cluster.notary.removed.has(name)
      == ((old @cluster).notary.removed.has(name)
        or any charge in standing { charge.branch == name })
  }

  for accused in charged_branches(standing) {
    if not @cluster.notary.removed.has(accused) { @obey(:remove(accused)) }
  }
}

fn Simulation.log_findings(edit self) {
  for finding in @audit.take_findings() { @events.push(:noticed(finding)) }
}
