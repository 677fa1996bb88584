// When a student's work is due, and what it loses by being late.
import ./keys { AnswerKey, Percent }
import ./records { Extension, Publication }

pub data Terms { due: Moment, late_penalty: Percent }

// `extended` is the time in the student's last extension, which can't bring their deadline forward.
pub fn terms_under(key: AnswerKey, extended: Moment?) -> Terms {
  claim result.due >= key.due

  Terms { due: max(key.due, extended else key.due), late_penalty: key.late_penalty }
}

// The key's percentage for each 24 hours or part of them, up to 100.
pub spec fn Terms.penalty_due(self, arrived: Moment) -> Int? {
  if arrived <= @due { return none }
  whole_days = (arrived.micros() - @due.micros() - 1) / 86_400_000_000
  min((whole_days + 1) * @late_penalty, 100)
}

// Returns none for work that was on time, which isn't the same as late work that loses nothing.
pub fn Terms.penalty(self, arrived: Moment) -> Percent? {
  claim result == @penalty_due(arrived)

  if arrived <= @due { return none }
  days = (arrived - @due).micros().ceil_div(24h.micros())
  min(days * @late_penalty, 100)
}

// An extension, or a correction with another penalty, as it affected one student.
pub data Change { at: Moment, before: Terms, after: Terms }

// Takes all of an assignment's keys, and all of the student's extensions for it, oldest first.
pub fn changes(publications: [Publication], extensions: [Extension]) -> List<Change> {
  require not publications.is_empty()

  var found = List<Change>()
  for index in 1..publications.size {
    (earlier, later) = (publications[index - 1], publications[index])
    if earlier.key.late_penalty == later.key.late_penalty { continue }
    extended = extensions.last_where(extension => extension.granted < later.published)?.due
    found.push(Change {
      at: later.published,
      before: terms_under(earlier.key, extended),
      after: terms_under(later.key, extended),
    })
  }

  for index, extension in extensions {
    // An extension always comes after the first key, even if the clock was set back between them.
    current =
      publications.last_where(each => each.published <= extension.granted) else publications[0]
    found.push(Change {
      at: extension.granted,
      before: terms_under(current.key, extensions[..index].last()?.due),
      after: terms_under(current.key, extension.due),
    })
  }

  found
}

// True if an upload had been replaced by the student's next one, and the change made both count.
pub fn Change.separates(self, arrived: Moment, next: Moment) -> Bool {
  next <= @at
    and @before.penalty(arrived) == @before.penalty(next)
    and @after.penalty(arrived) != @after.penalty(next)
}

test "each 24 hours or part of them costs the penalty, up to 100 percent" {
  terms = Terms { due: Moment.epoch(), late_penalty: 30 }
  delays = [-1s, 0s, 1us, 24h, 24h + 1us, 72h, 72h + 1us, 24h * 3_000_000]
  expect delays.map(delay => terms.penalty(terms.due + delay))
    == [none, none, 30, 30, 60, 90, 100, 100]
  expect Terms { ..terms, late_penalty: 0 }.penalty(terms.due + 2400h) == 0
}
