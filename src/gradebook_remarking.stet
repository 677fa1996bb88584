// Which work is remarking, and so gives way to new work in the wait for a checker.
part of gradebook

// True if this work was brought back, or the checkers had finished with it under a key that has
// since been corrected. Work that a correction finds still waiting for its first marks is new work.
pub fn Gradebook.is_remarking(self, submission: Submission) -> Bool {
  claim result == @is_remarking_spec(submission)

  history = @publications[submission.assignment]
  if @was_brought_back(submission) { return true }
  for index in 1..history.size {
    if history[index].published < submission.arrived { continue }
    parts = @mark(submission, history[index - 1].key)
    if not parts.any(marked => marked.outcome is :unchecked(_)) { return true }
  }

  false
}

// The same rule, as the claims state it.
pub spec fn Gradebook.is_remarking_spec(self, work: Submission) -> Bool {
  opaque
  history = @publications.get(work.assignment) else return false
  @was_brought_back(work) or any index in 1..history.size {
    history[index].published >= work.arrived and not @needs_checker(work, history[index - 1].key)
  }
}

// True if the work had been replaced, until an extension or a changed penalty made it count.
fn Gradebook.was_brought_back(self, work: Submission) -> Bool {
  uploads = @submissions.get(work.student)?.get(work.assignment) else return false
  next = uploads.map(upload => upload.arrived).filter(arrived => arrived > work.arrived).min()
    else return false
  publications = @publications.get(work.assignment) else return false
  extensions = @extensions.get(work.student)?.get(work.assignment) else []
  changes_of_terms(publications, extensions).any(change => change.separates(work.arrived, next))
}

// An extension, or a correction with another penalty, as it affected one student.
data ChangeOfTerms { at: Moment, before: Terms, after: Terms }

// Takes all of an assignment's keys, and all of the student's extensions for it, oldest first.
fn changes_of_terms(publications: [Publication], extensions: [Extension]) -> List<ChangeOfTerms> {
  require not publications.is_empty()

  var found = List<ChangeOfTerms>()
  for index in 1..publications.size {
    (earlier, later) = (publications[index - 1], publications[index])
    if earlier.key.late_penalty == later.key.late_penalty { continue }
    extended = extensions.last_where(extension => extension.granted < later.published)?.due
    found.push(ChangeOfTerms {
      at: later.published,
      before: deadlines.terms_under(earlier.key, extended),
      after: deadlines.terms_under(later.key, extended),
    })
  }

  for index, extension in extensions {
    // An extension always comes after the first key, even if the clock was set back between them.
    current =
      publications.last_where(each => each.published <= extension.granted) else publications[0]
    found.push(ChangeOfTerms {
      at: extension.granted,
      before: deadlines.terms_under(current.key, extensions[..index].last()?.due),
      after: deadlines.terms_under(current.key, extension.due),
    })
  }

  found
}

// True if an upload had been replaced by the student's next one, and the change made both count.
fn ChangeOfTerms.separates(self, arrived: Moment, next: Moment) -> Bool {
  next <= @at
    and @before.penalty(arrived) == @before.penalty(next)
    and @after.penalty(arrived) != @after.penalty(next)
}
