// Tells the owner what became of each picture. The list of eased ones goes to standard output, and
// all else to standard error.
part proofs/listing

import io
import printf
import system
import ./highlights { Easing }
import ./tree { Unlisted }

pub type Outcome = written(easing: Easing?, warning: Text?) | failed(message: Text)

const some_failed_code = 1

// The error's own text won't do, since it cuts a long path off.
pub fn describe(error: io.Error) -> Text { "{error.path}: {error.reason}" }

pub fn print_message(message: Str) { Log.line("adjust: {system.unquoted_line(message)}") }

fn easing_line(name: Str, easing: Easing) -> Text {
  "{printf.replace_control_chars(name)}: brightening reduced to {easing.strength}% "
    + "(burned pixels: {easing.burned_in_full.with_commas()} at 100%, "
    + "{easing.allowed.with_commas()} allowed)"
}

spec fn eased_indexes(outcomes: [Outcome]) -> [Int] {
  range_list(0, outcomes.size).filter(index => outcomes[index] is :written(some(_), _))
}

// Prints what became of the pictures, with each unlisted subfolder in its place among them. Returns
// the exit code.
pub fn print(names: [Text], outcomes: [Outcome], unlisted: [Unlisted]) -> u8 {
  require names.size == outcomes.size

  // The list has a line for each picture that was eased, in order, and no other.
  claim Console.print.calls.size == eased_indexes(outcomes).size
  claim before Console.print(line) {
    eased_indexes(outcomes).get(Console.print.calls.size) is some(index)
      and outcomes.get(index) is some(:written(some(easing), _))
      and names.get(index) is some(name)
      and line == easing_line(name, easing)
  }

  // Every picture that wasn't written is reported, and so is every subfolder that wasn't listed.
  claim every outcome in outcomes {
    if outcome is :failed(message) { print_message(message) called }
  }

  claim every folder in unlisted { print_message(describe(folder.error)) called }
  claim (result == 0)
    == (unlisted.is_empty() and outcomes.all(outcome => outcome is :written(_, _)))

  var reported: Size = 0
  for index, outcome in outcomes {
    invariant Console.print.calls.size
      == range_list(0, index).count(at => outcomes[at] is :written(some(_), _))

    while reported < unlisted.size and unlisted[reported].name < names[index] {
      print_message(describe(unlisted[reported].error))
      reported += 1
    }

    proof eased_take_turns(outcomes, index)
    match outcome {
      :written(easing, warning) => {
        if easing is some(reduced) { Console.print(easing_line(names[index], reduced)) }
        if warning is some(message) { print_message(message) }
      }
      :failed(message) => print_message(message)
    }
  }

  for folder in unlisted[reported..] { print_message(describe(folder.error)) }

  written = outcomes.count(outcome => outcome is :written(_, _))
  print_message("wrote {written.with_commas()} of {outcomes.size.with_noun("picture", "pictures")}")
  if written == outcomes.size and unlisted.is_empty() { 0 } else { some_failed_code }
}
