// A step that the proofs about privacy and about counts share.
part of progress

pub proof fn last_change(parts: [Part], before: [Status], after: [Status], last: Int) {
  require last >= 0
    and parts.size == last + 1
    and before.size == last + 1
    and after.size == last + 1
  claim changes_between(parts, before, after)
    == changes_between(parts[..last], before[..last], after[..last])
      + if after[last] != before[last] { [Change.of(parts[last], after[last])] } else { [] }

  earlier = range_list(0, last).filter(i => after[..last][i] != before[..last][i])
  prove range_list(0, last + 1) == range_list(0, last) + [last]
  prove earlier == range_list(0, last).filter(i => after[i] != before[i])
  prove range_list(0, last + 1).filter(i => after[i] != before[i])
    == earlier + if after[last] != before[last] { [last] } else { [] }
  prove changes_between(parts[..last], before[..last], after[..last])
    == earlier.map(i => Change.of(parts[i], after[i]))
}
