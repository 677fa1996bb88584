// What a checker is given for a second look, so that it can work out the part's formula.
part of marking

const no_names = Set<Name>()

// Each part that's needed has the student's answer, or its formula if it was skipped, or else the
// key's answer. No verdict has a say in that, so a timeout can't change the question.
fn Attempt.givens_for(self, follow: FollowThrough) -> List<Given> {
  claim result == givens_due(@problem.parts, @answers, follow)

  // Most students skip nothing, and looking for skipped steps doubles the cost of a long problem.
  if follow.uses.all(name => @answers.has(name)) {
    spec parts = @problem.parts
    prove every part in parts {
      needs(parts, @answers, parts.size, follow, part.name) == follow.uses.has(part.name)
    }

    prove every part in parts {
      if follow.uses.has(part.name) { skipped_step(parts, @answers, part) is none }
    }

    return @list_givens(no_names, name => follow.uses.has(name))
  }

  carriers = @carriers()
  needed = @needed_for(follow, carriers)
  @list_givens(carriers, name => needed.has(name))
}

// A plain `filter` would copy each part, with all of its list for partial credit.
fn Attempt.list_givens(self, carriers: Set<Name>, is_needed: fn(Name) -> Bool) -> List<Given> {
  @problem.parts.filter_map(part => {
    if not is_needed(part.name) { return none }
    if @answers.get(part.name) is some(answer) { return Given { part: part.name, value: answer } }
    match @skipped(part, carriers) {
      some(step) => Given { part: part.name, formula: step.formula }
      none => Given { part: part.name, value: part.answer }
    }
  })
}

// Returns the names of the parts that have an own value, or build on one.
fn Attempt.carriers(self) -> Set<Name> {
  claim every name: Name {
    result.has(name) == carries_own_value(@problem.parts, @answers, @problem.parts.size, name)
  }

  var carriers = Set<Name>()
  for at, part in @problem.parts {
    invariant every name: Name {
      carriers.has(name) == carries_own_value(@problem.parts, @answers, at, name)
    }

    inherits = part.follow_through is some(follow) and follow.uses.any(used => carriers.has(used))
    if inherits or @has_own_value(part) { carriers.add(part.name) }
  }

  carriers
}

// A blank that builds on an own value is worked out by its formula. Any other has the key's value.
fn Attempt.skipped(self, part: Part, carriers: Set<Name>) -> read FollowThrough? {
  if carriers.has(part.name) and not @answers.has(part.name) { part.follow_through } else { none }
}

// Returns the names of the parts that the formula uses, and those that the skipped ones use in
// turn.
fn Attempt.needed_for(self, follow: FollowThrough, carriers: Set<Name>) -> Set<Name> {
  spec parts = @problem.parts
  proved require every part in parts {
    @skipped(part, carriers) == skipped_step(parts, @answers, part)
  }

  claim every name: Name {
    result.has(name) == needs(parts, @answers, parts.size, follow, name)
  }

  var needed = Set<Name>(), wanted = Set.of(follow.uses)
  for at, part in reverse @problem.parts {
    invariant every name: Name {
      needs(parts, @answers, parts.size, follow, name)
        == (needed.has(name) or any position in 0..at {
          wanted.has(parts[position].name)
            and (parts[position].name == name
              or (skipped_step(parts, @answers, parts[position]) is some(step)
                and needs(parts, @answers, position, step, name)))
        })
    }

    if not wanted.has(part.name) { continue }
    needed.add(part.name)
    if @skipped(part, carriers) is some(step) { wanted.extend(step.uses) }
  }

  needed
}
