// The conditions around one place in the notes.
import ./audience { Audience, Audiences, everyone }

// The conditions of the passages that enclose a place, outermost first. Many characters have the
// same nesting, so they share the list.
pub type Nesting { pub readonly conditions: Frozen<List<Audiences>> }

pub fn Nesting.of(take conditions: List<Audiences>) -> Nesting {
  Nesting { conditions: Frozen.of(conditions) }
}

// The nesting of text that's in no passage, which goes to everyone.
pub fn Nesting.outermost() -> Nesting { Nesting.of([]) }

pub fn Nesting.depth(self) -> Size { @conditions.size }

pub fn Nesting.reaches(self, audience: Audience) -> Bool {
  claim result == every condition in @conditions { condition.has(audience) }

  @conditions.all(condition => condition.has(audience))
}

pub fn Nesting.reaches_other_than(self, audience: Audience) -> Bool {
  claim result == any other: Audience { other != audience and @reaches(other) }

  Audience.all.any(other => other != audience and @reaches(other))
}

// Returns whether all of the conditions hold, apart from the one at this depth.
pub fn Nesting.reaches_apart_from(self, depth: Size, audience: Audience) -> Bool {
  claim result == @holds_apart_from(depth, audience)

  @conditions[..depth].all(condition => condition.has(audience))
    and @conditions[depth + 1..].all(condition => condition.has(audience))
}

pub spec fn Nesting.holds_apart_from(self, depth: Int, audience: Audience) -> Bool {
  every i in 0..@depth() { i == depth or @conditions[i].has(audience) }
}

// Returns everyone who receives text that has this nesting.
pub fn Nesting.reach(self) -> Audiences {
  claim every audience: Audience { result.has(audience) == @reaches(audience) }

  Audiences.matching(audience => @reaches(audience))
}

// Returns the nesting of a passage with this condition, directly inside this one.
pub fn Nesting.narrowed(self, condition: Audiences) -> Nesting {
  claim every audience: Audience {
    result.reaches(audience) == (@reaches(audience) and condition.has(audience))
  }

  var conditions = copy @conditions.value
  conditions.push(condition)
  Nesting.of(conditions)
}

// Returns a nesting that reaches exactly these audiences, and stays in all of these passages that
// it can.
pub fn Nesting.fitted_to(self, audiences: Audiences) -> Nesting {
  claim every audience: Audience { result.reaches(audience) == audiences.has(audience) }

  depth = @conditions.find_where(condition => not condition.has_all(audiences)) else @depth()
  outer = if depth == @depth() { self } else { @outer(depth) }
  if outer.reach() == audiences { outer } else { outer.narrowed(audiences) }
}

pub fn Nesting.with_inserted(self, depth: Size, condition: Audiences) -> Nesting {
  claim every audience: Audience {
    result.reaches(audience) == (@reaches(audience) and condition.has(audience))
  }

  var conditions = copy @conditions.value
  if condition != everyone { conditions.insert(depth, condition) }
  Nesting.of(conditions)
}

// A condition that holds for everyone isn't kept, so that's how a passage's tag is removed.
pub fn Nesting.with_replaced(self, depth: Size, condition: Audiences) -> Nesting {
  claim every audience: Audience {
    result.reaches(audience) == (@holds_apart_from(depth, audience) and condition.has(audience))
  }

  var conditions = copy @conditions.value
  if condition == everyone { conditions.remove(depth) } else { conditions[depth] = condition }
  Nesting.of(conditions)
}

// Returns the nesting that text gets when it's moved here. It keeps its own conditions, apart from
// those of the passages that it's still in.
pub fn Nesting.around(self, moved: Nesting) -> Nesting {
  claim every audience: Audience {
    result.reaches(audience) == (@reaches(audience) and moved.reaches(audience))
  }

  // Sharing this list saves making one for each character of a long paste.
  own = moved.conditions[@shared_depth(moved)..]
  if own.is_empty() { return self }

  var conditions = copy @conditions.value
  conditions.extend(own)
  Nesting.of(conditions)
}

pub fn Nesting.is_within(self, outer: Nesting) -> Bool {
  claim result == @is_inside(outer)

  @shared_depth(outer) == outer.depth()
}

// Its conditions begin with all of the outer passage's.
pub spec fn Nesting.is_inside(self, outer: Nesting) -> Bool {
  outer.depth() <= @depth() and @conditions[..outer.depth()] == outer.conditions.value
}

// Returns the nesting of the enclosing passage at this depth.
pub fn Nesting.outer(self, depth: Size) -> Nesting { Nesting.of(copy @conditions[..depth]) }

// Returns how many passages enclose both places, if they're next to each other.
pub fn Nesting.shared_depth(self, other: Nesting) -> Size {
  claim result <= min(@depth(), other.depth())
  claim @conditions[..result] == other.conditions[..result]
  claim result == min(@depth(), other.depth()) or @conditions[result] != other.conditions[result]

  var depth = 0
  while depth < min(@depth(), other.depth()) and @conditions[depth] == other.conditions[depth] {
    depth += 1
  }

  depth
}

// Spells the conditions, as in "mac › beta".
pub fn Nesting.spelling(self) -> Text {
  @conditions.map(condition => condition.spelling()).join(" › ")
}
