// The evidence: edges between nodes, and what it takes to overrule one.

pub type Weight = Int where it >= 0

pub type Judgment = same(Weight) | different(Weight) | must_be_same | must_differ

// An edge has no direction. Its ends are numbers of nodes, counted from 0.
pub data Edge { a: Int, b: Int, judgment: Judgment }

// What it costs to overrule the edge. An absolute one is never overruled, so it adds nothing.
pub fn Edge.weight(self) -> Weight {
  match @judgment {
    :same(weight) | :different(weight) => weight
    :must_be_same | :must_differ => 0
  }
}

// An edge that weighs nothing is no evidence, so it says neither "same" nor "different".
pub fn Edge.says_same(self) -> Bool {
  match @judgment {
    :same(weight) => weight > 0
    :must_be_same => true
    :different(_) | :must_differ => false
  }
}

pub fn Edge.says_different(self) -> Bool {
  match @judgment {
    :different(weight) => weight > 0
    :must_differ => true
    :same(_) | :must_be_same => false
  }
}

pub fn Edge.is_contradicted_by(self, group_of: [Size]) -> Bool {
  if group_of[@a] == group_of[@b] { @says_different() } else { @says_same() }
}

pub fn Edge.is_upheld_by(self, group_of: [Size]) -> Bool {
  if group_of[@a] == group_of[@b] { @says_same() } else { @says_different() }
}

// The end that isn't `node`, which has to be one of the ends.
pub fn Edge.other_end(self, node: Int) -> Int {
  if @a == node { @b } else { @a }
}
