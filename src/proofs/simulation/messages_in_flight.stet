// The network can't make an old answer look like a new one, however it delays and repeats messages.
part of simulation

// A request in flight was sent in the round that it names, and a reply was given since that began.
spec fn is_accounted_for(packet: Packet, branches: Map<Text, Branch>, now: Cluster) -> Bool {
  asker = branches.get(packet.branch) else return false
  match packet.body {
    :request(request) => asker.has_asked(packet.round, request)
      and asker.has_signed(packet.round, now)
      and asker.may_send(request, now)
    :reply(reply) => asker.may_be_answered(packet.round, packet.replica, reply)
      and asker.is_answered_fairly(packet.round, packet.replica, reply, now)
      and asker.is_told_the_truth(packet.round, packet.replica, reply, now)
  }
}

// A change to the cluster leaves the branches and their messages as good as they were.
proof fn nothing_is_upset(
  branches: Map<Text, Branch>,
  in_flight: [Packet],
  earlier: Cluster,
  later: Cluster,
) {
  require later.follows(earlier)
  require every _, member in branches {
    member.is_sound(earlier) and member.allows_signatures(earlier, later)
  }

  require every packet in in_flight { is_accounted_for(packet, branches, earlier) }
  claim every _, member in branches { member.is_sound(later) } by {
    branch.stays_sound(member, earlier, later)
  }

  claim every packet in in_flight { is_accounted_for(packet, branches, later) }

  cluster.evidence_lasts(earlier, later)
}
