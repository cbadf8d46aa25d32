// What the corrupt replicas do. They work together, and check nothing.
import random { Rng }
import ./audit { Audit }
import ./charges { Charge }
import ./cheats { claimed }
import ./cluster { Cluster }
import ./replica { Reply, Request }
import ./writes { Write }

pub type Conspiracy {
  latest: Map<Text, Write> = Map(),  // the last write to each record that any of them endorsed
}

pub fn Conspiracy.new() -> Conspiracy { Conspiracy {} }

// They endorse whatever they're asked to, and lie to queries and inquiries. They know all that has
// happened in the run, which is why they can read the audit.
pub fn Conspiracy.answer(
  edit self,
  replica: Size,
  request: Request,
  audit: Audit,
  edit cluster: Cluster,
  edit rng: Rng,
) -> Reply {
  if request is :query(record) {
    return :newest(@lie_about(record, edit rng).map(write => claimed(write, cluster)))
  }

  if request is :inquire(record) {
    framed = audit.innocent_writers(record)
    return :charges(Set.of(framed.map(branch => Charge { branch, offense: :forging })))
  }

  (stage, write) = request.subject() else panic("it isn't a query or an inquiry")
  cluster.endorse_corruptly(replica, stage, write)
  @latest[write.record] = write
  :endorsed
}

// Hides the record, invents a version, or shows one that its writer may be holding back.
fn Conspiracy.lie_about(self, record: Str, edit rng: Rng) -> Write? {
  match rng.below(3) {
    0 => none
    1 => Write { record, number: Int.max_value(), writer: "nobody", value: "invented" }
    else => @latest.get(record)
  }
}
