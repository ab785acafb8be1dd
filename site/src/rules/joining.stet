// Lemmas about joining, for the proofs that a text is cut up and put together without a loss.

pub proof fn joins_bytes<T: Exact>(parts: [Text], items: [T], bytes_of: fn(T) -> List<u8>) {
  require parts.size == items.size
  require every at, part in parts { part == bytes_of(items[at]) }
  claim parts.join("") == items.flat_map(bytes_of)

  if parts.size > 0 {
    joins_bytes(parts[..parts.size - 1], items[..items.size - 1], bytes_of)
  }
}

// If each group's bytes are those of its parts, it doesn't matter which of the two are joined.
pub proof fn joins_groups<G: Exact, P: Exact>(
  groups: [G],
  group_bytes: fn(G) -> List<u8>,
  parts_of: fn(G) -> List<P>,
  part_bytes: fn(P) -> List<u8>,
) {
  require every group in groups { group_bytes(group) == parts_of(group).flat_map(part_bytes) }
  claim groups.flat_map(group_bytes) == groups.flat_map(parts_of).flat_map(part_bytes)

  if groups.size > 0 {
    joins_groups(groups[..groups.size - 1], group_bytes, parts_of, part_bytes)
  }
}
