// The network can't make an old answer look like a new one, however it delays and repeats messages.
part of simulation

// A request in flight was sent in the round that it names, and a reply was given since that began.
spec fn is_accounted_for(packet: Packet, branches: Map<Text, Branch>) -> Bool {
  asker = branches.get(packet.branch) else return false
  match packet.body {
    :request(request) => asker.has_asked(packet.round, request)
    :reply(reply) => asker.may_be_answered(packet.round, packet.replica, reply)
  }
}
