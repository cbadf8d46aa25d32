// What replicas do for rule 5 of NOTES.md, that a read never goes back.
part of cluster

// Whether `shown` is no older than any write to the record that this replica has said it stored.
// Nothing is asked of a corrupt one.
pub spec fn Cluster.is_up_to_date(self, replica: Size, record: Text, shown: Write?) -> Bool {
  every write: Write {
    if @is_honest(replica) and @notary.has_endorsed(replica, :stored, write) {
      if write.record == record { is_at_least(shown, write) }
    }
  }
}

spec fn remembers_stores(replica: Replica, id: Size, notary: Notary) -> Bool {
  every write: Write {
    if notary.has_endorsed(id, :stored, write) {
      is_at_least(replica.certificates.get(write.record)?.write, write)
    }
  }
}
