// The yes-or-no facts that choices set, and the conditions that depend on them.
part proofs/facts

// The facts that are set. They're kept sorted, so that the order of setting them doesn't matter.
pub type Facts { pub readonly names: List<Text> = [] }
  claim @names.strictly_sorted((a, b) => a < b)

pub fn Facts.new() -> Facts { Facts {} }

pub fn Facts.has(self, name: Str) -> Bool { @names.any(each => each == name) }

pub fn Facts.set(edit self, name: Str, is_set: Bool) {
  claim @has(name) == is_set
  claim every other: Text { other == name or @has(other) == (old self).has(other) }

  @names.retain(each => each != name)
  if is_set {
    @names.push(name)
    @names.sort()
  }
}

pub fn Facts.only(self, keep: fn(Str) -> Bool) -> Facts {
  Facts { names: @names.filter(name => keep(name)) }
}

// It holds if all the terms of any one alternative do.
pub data Condition { alternatives: List<List<Term>> }
pub data Term { fact: Text, is_set: Bool }

pub fn Condition.always() -> Condition { Condition { alternatives: [[]] } }

pub spec fn Condition.names(self, fact: Text) -> Bool {
  any terms in @alternatives {
    any term in terms { term.fact == fact }
  }
}

pub fn Condition.facts(self) -> List<Text> {
  claim every fact: Text { result.has(fact) == @names(fact) }

  @alternatives.flat_map(terms => terms.map(term => term.fact))
}

pub fn Condition.holds(self, facts: Facts) -> Bool {
  @alternatives.any(terms => terms.all(term => facts.has(term.fact) == term.is_set))
}

test "the order in which facts were set doesn't matter" {
  var one = Facts(), other = Facts()
  for name in ["a", "b", "a"] { one.set(name, true) }
  for name in ["c", "b", "a"] { other.set(name, true) }
  other.set("c", false)
  expect one == other
}
