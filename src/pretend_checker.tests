// The checker that the tests use. It knows sums and products of whole numbers, such as 3*a+1, and
// the method "within N". It never times out, so each test says which of its checks do.
import ./marking { Question, Verdict }

pub fn verdict_on(question: Question) -> Verdict {
  tolerance = number_in(question.method?.trim_prefix("within ") else "0")
  difference = number_in(question.answer) - expected_value(question)
  if difference.abs() <= tolerance { :right } else { :wrong }
}

// Reads `given` as README.md tells authors to, so it panics at a name that's missing or comes late.
fn expected_value(question: Question) -> Int {
  var values = Map<Text, Int>()
  for given in question.given {
    expect not values.has(given.part)
    expression = given.value else given.formula else panic("it has one or the other")
    values[given.part] = evaluate(expression, values)
  }

  evaluate(question.expected, values)
}

fn evaluate(expression: Str, values: Map<Text, Int>) -> Int {
  expression.split('+').list().sum(term => {
    var product = 1
    for factor in term.split('*') { product *= values.get(factor) else number_in(factor) }
    product
  })
}

// The scenes put a question mark after an answer that's slow to check.
fn number_in(text: Str) -> Int { text.trim_suffix("?").to_int() else panic("not a number") }
