// Brings a gradebook up to date with the journals.
part of gradebook

// Returns the students who may have something new to check.
pub fn Gradebook.update(edit self, take news: News) -> List<Text> {
  // The last key and extensions that were saved are in force, every upload is filed, and a
  // teacher's last ruling stands whatever the checkers say before or after it.
  claim @has_keys_since(old self, (old news).publications)
  claim @has_extensions_since(old self, (old news).extensions)
  claim @has_uploads_since(old self, (old news).submissions)
  claim @has_rulings_since(old self, (old news).decisions)

  // Each verdict is the one that was saved for that question, so a timeout never becomes "wrong".
  claim @has_verdicts_since(old self, (old news).decisions)

  // Whoever has been given something to check is named, unless they had something already.
  claim @only_gives_work_to(old self, result)

  News { publications, submissions, extensions, decisions } = take news
  affects_everyone =
    not publications.is_empty() or decisions.any(decision => decision is not :checked(_))
  var students: List<Text> = submissions.map(submission => submission.student)
  students.append(extensions.map(extension => extension.student))
  @publish_all(publications)
  @receive_all(submissions)
  @extend_all(extensions)
  @decide_all(decisions)
  if affects_everyone { @students() } else { students }
}

spec fn Gradebook.has_keys_since(self, before: Gradebook, published: [Publication]) -> Bool {
  every assignment: Text {
    @current_key(assignment)
      == (published.last_where(each => each.key.assignment == assignment)?.key
        else before.current_key(assignment))
  }
}

spec fn Gradebook.has_extensions_since(self, before: Gradebook, granted: [Extension]) -> Bool {
  every student: Text {
    every assignment: Text {
      @extended_to(student, assignment)
        == (granted.last_where(
          each => each.student == student and each.assignment == assignment
        )?.due else before.extended_to(student, assignment))
    }
  }
}

spec fn Gradebook.has_uploads_since(self, before: Gradebook, received: [Submission]) -> Bool {
  every student: Text {
    every assignment: Text {
      identical(
        @uploads(student, assignment),
        before.uploads(student, assignment)
          + received.filter(work => work.student == student and work.assignment == assignment),
      )
    }
  }
}

spec fn Gradebook.has_rulings_since(self, before: Gradebook, decisions: [Decision]) -> Bool {
  every question: Question {
    if standing(before.verdicts.get(question), decisions, question) is some(verdict)
        and verdict is :right | :wrong {
      @verdicts.get(question) == verdict
    }
  }
}

// The last ruling on the question, or else the verdict that it had before.
spec fn standing(before: Verdict?, decisions: [Decision], question: Question) -> Verdict? {
  last = decisions.last() else return before
  if last is :ruled(finding) and finding.question == question { return finding.verdict }
  standing(before, decisions[..decisions.size - 1], question)
}

spec fn Gradebook.has_verdicts_since(self, before: Gradebook, decisions: [Decision]) -> Bool {
  every question: Question {
    @verdicts.get(question) == verdict_after(before.verdicts.get(question), decisions, question)
  }
}

spec fn verdict_after(before: Verdict?, decisions: [Decision], question: Question) -> Verdict? {
  last = decisions.last() else return before
  known = verdict_after(before, decisions[..decisions.size - 1], question)
  match last {
    :checked(findings) => after_findings(known, findings, question)
    :ruled(finding) => if finding.question == question { finding.verdict } else { known }
    :retried(questions) => after_retries(known, questions, question)
  }
}

spec fn after_findings(known: Verdict?, findings: [Finding], question: Question) -> Verdict? {
  known else findings.first_where(finding => finding.question == question)?.verdict
}

spec fn after_retries(known: Verdict?, retried: [Question], question: Question) -> Verdict? {
  if retried.has(question) and known is some(:undecided(_)) { none } else { known }
}

spec fn Gradebook.has_findings_since(self, before: Gradebook, findings: [Finding]) -> Bool {
  every question: Question {
    @verdicts.get(question) == after_findings(before.verdicts.get(question), findings, question)
  }
}

spec fn Gradebook.has_retries_since(self, before: Gradebook, retried: [Question]) -> Bool {
  every question: Question {
    @verdicts.get(question) == after_retries(before.verdicts.get(question), retried, question)
  }
}

pub spec fn Gradebook.only_gives_work_to(self, before: Gradebook, students: [Text]) -> Bool {
  every student: Text {
    if @has_unchecked(student) { before.has_unchecked(student) or students.has(student) }
  }
}

fn Gradebook.publish_all(edit self, publications: [Publication]) {
  claim @has_keys_since(old self, publications)
  claim identical(self, Gradebook { ..old self, publications: @publications })
  claim if publications.is_empty() { identical(self, old self) }

  for index, publication in publications {
    invariant @has_keys_since(old self, publications[..index])

    @publish(publication)
  }
}

fn Gradebook.receive_all(edit self, take submissions: List<Submission>) {
  claim @has_uploads_since(old self, old submissions)
  claim identical(self, Gradebook { ..old self, submissions: @submissions })
  claim every student: Text {
    if @has_unchecked(student) {
      (old self).has_unchecked(student) or (old submissions).any(work => work.student == student)
    }
  }

  for index, submission in take submissions {
    invariant @has_uploads_since(old self, (old submissions)[..index])

    @receive(submission)
  }
}

fn Gradebook.extend_all(edit self, extensions: [Extension]) {
  claim @has_extensions_since(old self, extensions)
  claim identical(self, Gradebook { ..old self, extensions: @extensions })
  claim every student: Text {
    if @has_unchecked(student) {
      (old self).has_unchecked(student) or extensions.any(each => each.student == student)
    }
  }

  for index, extension in extensions {
    invariant @has_extensions_since(old self, extensions[..index])

    @extend(extension)
  }
}

fn Gradebook.decide_all(edit self, decisions: [Decision]) {
  claim @has_rulings_since(old self, decisions) and @has_verdicts_since(old self, decisions)
  claim has_same_keys_uploads_and_extensions(old self, self)
  claim if decisions.all(decision => decision is :checked(_)) { @only_gives_work_to(old self, []) }

  for index, decision in decisions {
    // Each verdict is what the decisions so far make it, and the claim on rulings follows from
    // that.
    invariant @has_verdicts_since(old self, decisions[..index])

    match decision {
      :checked(findings) => @record_all(findings)
      :ruled(finding) => @set_verdict(finding)  // So a teacher's last ruling stands.
      :retried(questions) => @retry_all(questions)
    }
  }
}

fn Gradebook.record_all(edit self, findings: [Finding]) {
  claim @has_findings_since(old self, findings) and @only_gives_work_to(old self, [])
  claim has_same_keys_uploads_and_extensions(old self, self)

  for index, finding in findings {
    invariant @has_findings_since(old self, findings[..index])

    @record(finding)
  }
}

fn Gradebook.retry_all(edit self, questions: [Question]) {
  claim @has_retries_since(old self, questions)
  claim has_same_keys_uploads_and_extensions(old self, self)

  for index, question in questions {
    invariant @has_retries_since(old self, questions[..index])

    @retry(question)
  }
}

// Other people's uploads and extensions, and the checkers' findings, give nothing to check to a
// student who had none.
proof fn others_are_unaffected(before: Gradebook, after: Gradebook, student: Str) {
  require identical(after.publications, before.publications)
  require every assignment: Text {
    identical(after.uploads(student, assignment), before.uploads(student, assignment))
      and after.extended_to(student, assignment) == before.extended_to(student, assignment)
  }

  require every question, verdict in before.verdicts { after.verdicts.get(question) == verdict }
  claim if after.has_unchecked(student) { before.has_unchecked(student) }

  prove every key: AnswerKey {
    every work: Submission {
      every asked: Question {
        if after.awaits(work, key, asked) {
          any question: Question { before.awaits(work, key, question) }
        }
      }
    }
  } by {
    was_awaiting(before, after, work, key, asked)
  }
}

proof fn was_awaiting(
  before: Gradebook,
  after: Gradebook,
  work: Submission,
  key: AnswerKey,
  asked: Question,
) {
  require every question, verdict in before.verdicts { after.verdicts.get(question) == verdict }
  require after.awaits(work, key, asked)
  claim any question: Question { before.awaits(work, key, question) }

  prove every problem in key.problems {
    every part in problem.parts {
      if marking.awaits(after.attempt(work, problem), part, asked) {
        any question: Question { before.awaits(work, key, question) }
      }
    }
  } by {
    marking.a_verdict_reopens_nothing(
      before.attempt(work, problem),
      after.attempt(work, problem),
      part,
      asked,
    )
  }
}
