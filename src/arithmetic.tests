// What the tests' checkers share. They know sums and products of whole numbers, such as 3*a+1.
import ./marking { Question }

pub fn number_in(text: Str) -> Int { text.trim_suffix("?").to_int() else panic("not a number") }

fn evaluate(expression: Str, values: Map<Text, Int>) -> Int {
  expression.split('+').list().sum(term => {
    var product = 1
    for factor in term.split('*') { product *= values.get(factor) else number_in(factor) }
    product
  })
}

// Reads `given` as README.md tells authors to, so it panics at a name that's missing or comes late.
pub fn expected_value(question: Question) -> Int {
  var values = Map<Text, Int>()
  for given in question.given {
    expect not values.has(given.part)
    expression = given.value else given.formula else panic("it has one or the other")
    values[given.part] = evaluate(expression, values)
  }

  evaluate(question.expected, values)
}
