// Counts what a trace does to each byte, and marks the bytes that it writes and later executes.
// It doesn't know which are ROM, so survey.stet drops the marks on those. An access may be left out
// of the counts, but never out of the marks.
import ./banks { Place }

pub type Action = read | write | fetch
pub data Access { place: Place, action: Action }

pub data Counts { reads: Size = 0, writes: Size = 0, fetches: Size = 0 }

pub fn Counts.total(self) -> Int { @reads + @writes + @fetches }

pub fn Counts.add(edit self, more: Counts) {
  @reads += more.reads
  @writes += more.writes
  @fetches += more.fetches
}

// How far a byte has come toward a mark. This goes by every access, whether or not it was counted.
pub type History = unwritten | written | marked

pub data Usage { counts: Counts = Counts {}, history: History = :unwritten }

pub fn Usage.is_marked(self) -> Bool { @history == :marked }

pub fn Usage.is_touched(self) -> Bool { @counts.total() > 0 }

// Only the bytes that were accessed are kept, so memory doesn't grow with the number of banks or
// with the length of the trace. `trace` is every access so far, and `counted` those that count.
// Both exist only in the proofs.
pub type Tally {
  pub readonly bytes: Map<Place, Usage> = Map(),
  pub readonly trace: ProofOnly<List<Access>> = proof_only([]),
  pub readonly counted: ProofOnly<List<Access>> = proof_only([]),
}
  // The cells' counts add up to the accesses that are counted.
  claim @bytes.values().sum(usage => usage.counts.total()) == @counted.size

  // A byte's counts and its mark come from the accesses to that byte, in that bank, and no others.
  claim every place: Place {
    is_usage_in(@trace, @counted, place, @bytes.get(place) else Usage {})
  }

  claim every place: Place {
    @bytes.has(place) == @trace.any(access => access.place == place)
  }
  claim @bytes.is_empty() == (@trace.size == 0)

pub spec fn is_usage_in(trace: [Access], counted: [Access], place: Place, usage: Usage) -> Bool {
  are_counts_in(counted, place, usage.counts)
    and (usage.history != :unwritten) == trace.has(Access { place, action: :write })
    and usage.is_marked() == is_written_then_executed(trace, place)
}

pub spec fn are_counts_in(trace: [Access], place: Place, counts: Counts) -> Bool {
  counts.reads == trace.count_of(Access { place, action: :read })
    and counts.writes == trace.count_of(Access { place, action: :write })
    and counts.fetches == trace.count_of(Access { place, action: :fetch })
}

pub spec fn is_written_then_executed(trace: [Access], place: Place) -> Bool {
  any later in 0..trace.size {
    trace[later] == Access { place, action: :fetch }
      and trace[..later].has(Access { place, action: :write })
  }
}

pub fn Tally.new() -> Tally {
  claim result.trace.size == 0 and result.counted.size == 0

  Tally {}
}

pub fn Tally.record(edit self, access: Access, is_counted: Bool = true) {
  claim @trace == old @trace + [access]
  claim @counted == if is_counted { old @counted + [access] } else { old @counted }

  edit usage = @bytes.get_or_insert(access.place, Usage {})
  match access.action {
    :read => if is_counted { usage.counts.reads += 1 }
    :write => {
      if is_counted { usage.counts.writes += 1 }
      if usage.history == :unwritten { usage.history = :written }
    }
    :fetch => {
      if is_counted { usage.counts.fetches += 1 }
      if usage.history == :written { usage.history = :marked }
    }
  }

  @trace = proof_only(@trace + [access])
  if is_counted { @counted = proof_only(@counted + [access]) }
}
