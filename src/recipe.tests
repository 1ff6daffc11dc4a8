test "comments, blank lines, capitals and percent signs" {
  expect parse("\u{feff}# Our look\r\n\r\n  Brighten\t20%  # it's dim\r\nmute 100")
    == Recipe { steps: [:tone(:brighten, 20), :mute(100)] }
}

test "a recipe may be empty" {
  expect parse(each("", "\n \n", "\u{a0}\u{200b}", "# nothing yet")) == Recipe {}
}

// Whatever an editor may show as the end of a line.
table LineEnd     | text: Str {
  line_feed       | "\n"
  windows         | "\r\n"
  carriage_return | "\r"
  vertical_tab    | "\u{b}"
  form_feed       | "\u{c}"
  next_line       | "\u{85}"
  line            | "\u{2028}"
  paragraph       | "\u{2029}"
}

type Line { step: Step?, has_comment: Bool, end: LineEnd }

fn Line.text(self) -> Text {
  content = match @step {
    some(:tone(tone, amount)) => "{tone.name} {amount}"
    some(:mute(amount)) => "mute {amount}"
    none => " "
  }

  content + if @has_comment { "# not cool 5" } else { "" }
}

test "every step that's written is read, however lines end and wherever comments are" (
  lines: List<Line>,
  last: Line,
) {
  text = lines.map(line => line.text() + line.end.text).join("")
  expect parse(text + last.text())
    == Recipe { steps: (lines + [last]).filter_map(line => line.step) }
  expect parse(text + "sharpen 5") fails InvalidLine {
    number: lines.size + 1,
    problem: :unknown_step,
  }
}

test "a mistake is refused with its line number" {
  expect parse("warm 5\n\nsharpen 5") fails InvalidLine { number: 3, problem: :unknown_step }
  expect parse(each("warm", "warm 5 6", "warm # 5")) fails InvalidLine {
    number: 1,
    problem: :not_a_step,
  }
}

test "an amount is a whole number from 0 to 100" {
  amount = each("101", "-1", "1.5", "%", "5%%", "lots", "99999999999999999999999")
  expect parse("warm {amount}") fails InvalidLine { number: 1, problem: :bad_amount }
}

test "a comment ends at a carriage return" {
  expect parse("# Our look\rbrighten 25\r") == Recipe { steps: [:tone(:brighten, 25)] }
}

test "a backdrop line may be in any place, and leaves the steps as they are" (backdrop: Backdrop) {
  line = "backdrop {backdrop.level}" + if backdrop.is_everywhere { " everywhere" } else { "" }
  var lines: List<Text> = ["warm 5", "mute 6"]
  lines.insert(each(0..=2), line)
  expect parse(lines.join("\n")) == Recipe { steps: [:tone(:warm, 5), :mute(6)], backdrop }
}

test "a backdrop line may have capitals and a comment" {
  expect parse(" BackDrop\t1  EVERYWHERE# paper").backdrop
    == Backdrop { level: 1, is_everywhere: true }
  expect parse("backdrop 255 # everywhere") == Recipe { backdrop: Backdrop { level: 255 } }
  expect parse("# backdrop 235") == Recipe {}
}

test "a level is a whole number from 1 to 255, with no percent sign" {
  level = each("0", "256", "-1", "+235", "23.5", "90%", "everywhere", "99999999999999999999999")
  expect parse("warm 5\nbackdrop {level}{each("", " everywhere")}") fails InvalidLine {
    number: 2,
    problem: :bad_level,
  }
}

test "a backdrop line needs its level, and has no other words" {
  rest = each("", "# 235", "235 anywhere", "235 240", "235 everywhere else", "everywhere 235")
  expect parse("backdrop {rest}") fails InvalidLine { number: 1, problem: :not_a_backdrop }
}

test "a second backdrop line is a mistake, even if it's the same" {
  expect parse("backdrop 235\nwarm 5\nBACKDROP {each("235", "240 everywhere")}") fails InvalidLine {
    number: 3,
    problem: :second_backdrop,
  }
}

table Word | text: Str    | is_known: Bool {
  tone     | "Brighten"   | true
  mute     | "MUTE"       | true
  backdrop | "backdrop"   | true
  typo     | "backdorp"   | false
  joined   | "warm5"      | false
  place    | "everywhere" | false
  amount   | "25%"        | false
  level    | "235"        | false
}

test "the first word is blamed just if it's unknown, whatever follows" (
  first: Word,
  rest: List<Word>,
) {
  line = ([first] + rest).map(word => word.text).join(" ")
  is_blamed = {
    _ = parse(each("", "backdrop 240\n") + line)
    false
  } catch invalid {
    invalid.problem is :unknown_step
  }

  expect is_blamed == not first.is_known
}
