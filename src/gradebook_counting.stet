// Which of a student's uploads count: the last one on time, and the last one at each penalty.
part of gradebook

// The student's deadline is the later of the key's and their extension's.
pub spec fn Gradebook.terms_due(self, student: Str, key: AnswerKey) -> Terms {
  due = match @extended_to(student, key.assignment) {
    some(extended) if extended > key.due => extended
    else => key.due
  }

  Terms { due, late_penalty: key.late_penalty }
}

pub fn Gradebook.terms(self, student: Str, key: AnswerKey) -> Terms {
  claim result == @terms_due(student, key)

  deadlines.terms_under(key, @extensions.get(student)?.get(key.assignment)?.last()?.due)
}

pub spec fn Gradebook.is_counted(self, work: Submission, key: AnswerKey) -> Bool {
  opaque

  claim if result { not @uploads(work.student, key.assignment).is_empty() }

  uploads = @uploads(work.student, key.assignment)
  any position, upload in uploads {
    counts(uploads, position, @terms_due(work.student, key)) and identical(work, upload)
  }
}

pub fn Gradebook.counted_work(self, student: Str, key: AnswerKey) -> List<Submission> {
  spec uploads = @uploads(student, key.assignment)
  spec terms = @terms_due(student, key)

  // It's the student's own last upload on time and at each penalty, and nothing else.
  claim every work in result {
    work.student == student and work.assignment == key.assignment and @is_counted(work, key)
  }

  claim every work: Submission {
    if work.student == student and @is_counted(work, key) {
      any listed in result { identical(listed, work) }
    }
  }

  claim every index in 1..result.size { result[index - 1].arrived < result[index].arrived }

  // The harm: handing in again, however late, never costs a student having been on time, or having
  // had a smaller penalty.
  claim every upload in uploads {
    any work in result {
      work.arrived >= upload.arrived
        and terms.penalty_due(work.arrived) == terms.penalty_due(upload.arrived)
    }
  }

  history = @submissions.get(student)?.get(key.assignment) else return []
  counted(history, @terms(student, key)).map(position => history[position])
}

// True if no other upload at the same penalty, or on time like this one, arrived after it. Of two
// that arrived at the same instant, the one that was saved later is the later.
spec fn counts(history: [Submission], position: Int, terms: Terms) -> Bool {
  0 <= position < history.size and every other in 0..history.size {
    if terms.penalty_due(history[other].arrived) == terms.penalty_due(history[position].arrived) {
      history[other].arrived < history[position].arrived
        or (history[other].arrived == history[position].arrived and other <= position)
    }
  }
}

// Returns the positions of the submissions that count, in order of arrival. A resubmission that
// loses more for being late mustn't cost a student the work they did before.
fn counted(history: [Submission], terms: Terms) -> List<Size> {
  claim every position in result { counts(history, position, terms) }
  claim every work in history {
    any position in result {
      terms.penalty_due(history[position].arrived) == terms.penalty_due(work.arrived)
    }
  }

  claim every index in 1..result.size {
    history[result[index - 1]].arrived < history[result[index]].arrived
  }

  last_to_arrive(history, terms).values().sorted_by(position => history[position].arrived)
}

// Uploads that wait for the journal get it in any order, so the last one saved may be an old one.
fn last_to_arrive(history: [Submission], terms: Terms) -> Map<Percent?, Size> {
  claim every work in history { result.has(terms.penalty(work.arrived)) }
  claim every penalty, best in result {
    counts(history, best, terms) and terms.penalty_due(history[best].arrived) == penalty
  }

  var last = Map<Percent?, Size>()
  for position, submission in history {
    invariant every i in 0..position { last.has(terms.penalty(history[i].arrived)) }
    invariant every penalty, best in last {
      counts(history[..position], best, terms)
        and terms.penalty_due(history[best].arrived) == penalty
    }

    penalty = terms.penalty(submission.arrived)
    if last.get(penalty) is some(best) and history[best].arrived > submission.arrived { continue }
    last[penalty] = position
  }

  last
}
