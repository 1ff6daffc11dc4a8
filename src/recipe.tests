test "comments, blank lines, capitals and percent signs" {
  expect parse("\u{feff}# Our look\r\n\r\n  Brighten\t20%  # it's dim\r\nmute 100")
    == [:tone(:brighten, 20), :mute(100)]
}

test "a recipe may be empty" { expect parse(each("", "\n \n", "# nothing yet")).is_empty() }

test "every recipe reads back as it was written" (recipe: List<Step>) {
  lines = recipe.map(step => match step {
    :tone(tone, amount) => "{tone.name} {amount}"
    :mute(amount) => "mute {amount}"
  })

  expect parse(lines.join("\n")) == recipe
}

test "a mistake is refused with its line number" {
  expect parse("warm 5\n\nsharpen 5") fails InvalidLine { number: 3, problem: :unknown_step }
  expect parse(each("warm", "warm 5 6", "warm # 5")) fails InvalidLine {
    number: 1,
    problem: :not_a_step,
  }
}

test "an amount is a whole number from 0 to 100" {
  amount = each("101", "-1", "1.5", "%", "5%%", "lots", "99999999999999999999999")
  expect parse("warm {amount}") fails InvalidLine { number: 1, problem: :bad_amount }
}

test "a comment ends at a carriage return" {
  expect parse("# Our look\rbrighten 25\r") == [:tone(:brighten, 25)]
}
