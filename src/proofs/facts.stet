// Facts that have the same names are equal, so one combination is never counted as two.
part of facts

pub proof fn same_facts_are_equal(one: Facts, other: Facts) {
  require every fact: Text { one.has(fact) == other.has(fact) }
  claim one == other

  // This is why the names are kept sorted.
  same_members_sorted(one.names, other.names, (a, b) => a < b)
}
