// adjust RECIPE PHOTOS OUT [--allow-white PERCENT] [--subfolders] [--replace]
//
// Applies a recipe to each picture in one folder or tree, saves the results in another, and lists
// the pictures whose brightening had to be reduced.
import cli
import io
import ./destination { Destination, Refusal }
import ./options { Options }
import ./report { describe, print_message }
import ./rounds { adjust_all }
import ./start { CannotStart, prepare }

// Pictures are only ever saved whole, and only once the two folders are known to differ.
claim never uses files except [
  files.read,
  io.Folder.open_or_create,
  io.Folder.make_folders,
  io.Folder.save,
  io.Folder.save_with,
]

claim never uses io.Folder.open_or_create except [Destination.open]
claim never uses io.Folder.make_folders except [Destination.make_way]
claim before io.Folder.make_folders(_) { io.is_same_file returned false }
claim before io.Folder.save(_, _, _, _, _) { io.is_same_file returned false }
claim before io.Folder.save_with(_) { io.is_same_file returned false }

const cannot_start_code = 2

pub fn main() -> u8 {
  // The batch that was asked for is the one that's run, and its outcomes are the ones reported.
  claim before prepare(given) {
    last cli.read<Options> returned asked and identical(given, asked)
  }

  claim before adjust_all(run) {
    any prepare returned prepared { identical(run, prepared) }
  }

  claim before report.print(names, outcomes, unlisted) {
    any adjust_all(run) returned results {
      names == run.found.pictures
        and outcomes == results
        and identical(unlisted, run.found.unlisted)
    }
  }

  claim every report.print returned code { result == code }
  claim after adjust_all returned _ { report.print called }

  options = cli.read<Options>("adjust") catch e { return cli.report(e) }
  batch = prepare(options) catch e {
    match e {
      io.Error(error) => print_message(describe(error))
      CannotStart(mistake) => print_message(mistake.message)
      Refusal(refusal) => print_message(refusal.message())
    }

    return cannot_start_code
  }

  report.print(batch.found.pictures, adjust_all(batch), batch.found.unlisted)
}
