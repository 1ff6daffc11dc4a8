// Reads a recipe: one step to a line, such as `brighten 20`, with `#` starting a comment. One
// line may say how to find the backdrop.
import ./backdrop { Backdrop, Level }
import ./steps { Percent, Step, Tone }

pub data Recipe { steps: List<Step> = [], backdrop: Backdrop? = none }

pub table Problem | message: Str {
  not_a_step      | "expected a step and an amount, such as 'brighten 20'"
  unknown_step    | "the first word has to be brighten, darken, warm, cool, contrast, soften, mute or backdrop"
  bad_amount      | "the amount has to be a whole number from 0 to 100"
  not_a_backdrop  | "expected 'backdrop LEVEL' or 'backdrop LEVEL everywhere'"
  bad_level       | "the level has to be a whole number from 1 to 255"
  second_backdrop | "a recipe can have only one backdrop line"
}

pub data InvalidLine { number: Int, problem: Problem }

fn parse_amount(words: [Str]) -> Percent {
  [digits] = words else fail Problem.not_a_step
  number = digits.trim_suffix("%").parse_digits(10) else fail Problem.bad_amount
  Percent.of(number) else fail Problem.bad_amount
}

fn parse_backdrop(words: [Str]) -> Backdrop {
  is_everywhere = match words {
    [_] => false
    [_, place] if place.equals_no_case_ascii("everywhere") => true
    else => fail Problem.not_a_backdrop
  }

  number = words[0].parse_digits(10) else fail Problem.bad_level
  Backdrop { level: Level.of(number) else fail Problem.bad_level, is_everywhere }
}

// The first word is judged first, since it says what the rest should be.
fn Recipe.add_line(edit self, first: Str, rest: [Str]) {
  name = first.lower_ascii()
  if name == "backdrop" {
    if @backdrop is not none { fail Problem.second_backdrop }
    @backdrop = parse_backdrop(rest)
  } else if name == "mute" {
    @steps.push(:mute(parse_amount(rest)))
  } else {
    tone = Tone.from_name(name) else fail Problem.unknown_step
    @steps.push(:tone(tone, parse_amount(rest)))
  }
}

// An editor may show any of these as the end of a line. CR LF comes first, since it's just one.
const line_ends: List<Text> = ["\r\n", "\r", "\u{b}", "\u{c}", "\u{85}", "\u{2028}", "\u{2029}"]

fn with_line_feeds(text: Str) -> Text {
  var plain: Text = text
  for end in line_ends { plain = plain.replace(end, "\n") }
  plain
}

pub fn parse(text: Str) -> Recipe {
  var recipe = Recipe {}

  // `lines` drops the byte-order mark that some editors on Windows begin a file with.
  for index, line in with_line_feeds(text).lines() {
    (content, _) = line.cut('#')
    if content.is_blank() { continue }
    words = content.words().list()
    recipe.add_line(words[0], words[1..]) catch problem {
      fail InvalidLine { number: index + 1, problem }
    }
  }

  recipe
}
