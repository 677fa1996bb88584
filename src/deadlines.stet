// When a student's work is due, and what it loses by being late.
import ./keys { AnswerKey, Percent }

pub data Terms { due: Moment, late_penalty: Percent }

// `extended` is the time in the student's last extension, which can't bring their deadline forward.
pub fn terms_under(key: AnswerKey, extended: Moment?) -> Terms {
  claim result.due >= key.due

  Terms { due: max(key.due, extended else key.due), late_penalty: key.late_penalty }
}

// The key's percentage for each 24 hours or part of them, up to 100.
pub spec fn Terms.penalty_due(self, arrived: Moment) -> Int? {
  if arrived <= @due { return none }
  whole_days = (arrived.micros() - @due.micros() - 1) / 86_400_000_000
  min((whole_days + 1) * @late_penalty, 100)
}

// Returns none for work that was on time, which isn't the same as late work that loses nothing.
pub fn Terms.penalty(self, arrived: Moment) -> Percent? {
  claim result == @penalty_due(arrived)

  if arrived <= @due { return none }
  days = (arrived - @due).micros().ceil_div(24h.micros())
  min(days * @late_penalty, 100)
}

test "each 24 hours or part of them costs the penalty, up to 100 percent" {
  terms = Terms { due: Moment.epoch(), late_penalty: 30 }
  delays = [-1s, 0s, 1us, 24h, 24h + 1us, 72h, 72h + 1us, 24h * 3_000_000]
  expect delays.map(delay => terms.penalty(terms.due + delay))
    == [none, none, 30, 30, 60, 90, 100, 100]
  expect Terms { ..terms, late_penalty: 0 }.penalty(terms.due + 2400h) == 0
}
