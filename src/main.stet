// adjust RECIPE PHOTOS OUT [--allow-white PERCENT] [--subfolders] [--replace]
//
// Applies a recipe to each picture in one folder or tree, saves the results in another, and lists
// the pictures whose brightening had to be reduced.
import cli
import cores
import io
import runtime
import system
import tasks
import ./backdrop { NoProduct }
import ./highlights { Allowance }
import ./pieces { Original }
import ./ppm
import ./recipe { Recipe }
import ./report { Outcome, describe, print_message }
import ./steady
import ./tree { Found, OriginalInTheWay }
import ./whole

// Pictures are only ever saved whole, and only once the two folders are known to differ.
claim never uses files except [
  files.read,
  io.Folder.open_or_create,
  io.Folder.make_folders,
  io.Folder.save,
  io.Folder.save_with,
]

claim never uses io.Folder.make_folders except [Batch.make_way]
claim before io.Folder.make_folders(_) { io.is_same_file returned false }
claim before io.Folder.save(_, _, _, _, _) { io.is_same_file returned false }
claim before io.Folder.save_with(_) { io.is_same_file returned false }

// Applies the recipe to each .ppm picture in the folder PHOTOS, and saves the results in OUT.
data Options {
  recipe: cli.File,            // a text file with one step to a line, such as "brighten 20"
  photos: cli.File,            // the folder of originals, which are never changed
  out: cli.File,               // the folder for the new pictures, which is made if it's missing
  allowance: Allowance = 0.5,  // how much of a product brightening may push to pure white
  subfolders: Bool,            // also do every folder under PHOTOS, saving at the same paths in OUT
  replace: Bool,               // replace files in OUT, trusting that they aren't originals
}

Options is cli.Cli {
  recipe as "RECIPE", photos as "PHOTOS", out as "OUT", allowance as "--allow-white PERCENT"
}

// Everything that's settled before the first picture is touched.
type Batch {
  recipe: Recipe,
  allowance: Allowance,
  photos: io.Folder,
  out: io.Folder,
  subfolders: Bool,
  found: Found,
}

type CannotStart { message: Text }

const cannot_start_code = 2

fn read_recipe(file: cli.File) -> Recipe {
  claim before io.open(path) { path == file.path() }
  claim before io.File.read_all(source) {
    any io.open returned opened { identical(opened, source) }
  }

  claim before recipe.parse(parsed) {
    last io.File.read_all returned bytes and bytes.utf8() == parsed
  }

  claim if succeeds { last recipe.parse returned answer and answer == result }

  // `io.read_text` would take a file that has grown to have been appended to.
  contents = io.open(file.path()).read_all()
  text = contents.utf8() else fail io.error(file.path(), :not_utf8)
  recipe.parse(text) catch line {
    fail CannotStart { message: "{file.text()}, line {line.number}: {line.problem.message}" }
  }
}

fn is_inside(out: cli.File, photos: cli.File) -> Bool {
  // `io.is_within` fails for a missing folder that's written as `new/.`, but not as `new/./`.
  given = out.setting()
  name: system.Setting = if given.ends_with("/.") { "{given}/" } else { given }
  io.is_within("{name}", photos.path()) and not io.is_same_file(photos.path(), out.path())
}

fn prepare(options: Options) -> Batch {
  // The batch's two folders are the ones that were named, and were found to differ.
  spec photos_path = options.photos.path()
  spec out_path = options.out.path()
  claim if succeeds {
    (any io.Folder.open_to_read(path) returned folder {
      path == photos_path and identical(folder, result.photos)
    })
      and (any io.Folder.open_or_create(path) returned folder {
        path == out_path and identical(folder, result.out)
      })
      and last io.is_same_file(photos_path, out_path) returned false
  }

  claim if succeeds and not options.replace { result.found.has_checked(result.out) }
  claim before io.Folder.open_or_create(_) {
    if options.subfolders {
      any is_inside(inner, outer) returned false {
        identical(inner, options.out) and identical(outer, options.photos)
      }
    }
  }

  claim if succeeds { result.allowance == options.allowance }
  claim if succeeds { result.subfolders == options.subfolders }
  claim if not options.subfolders { tree.search_all never called }
  claim if succeeds {
    last read_recipe(file) returned answer
      and identical(file, options.recipe)
      and answer == result.recipe
  }

  parsed = read_recipe(options.recipe)
  photos = io.Folder.open_to_read(options.photos.path())
  var found = if options.subfolders { tree.search_all(photos) } else { tree.search_top(photos) }
  if found.names.is_empty() {
    fail CannotStart { message: "{photos.name} has no .ppm pictures" }
  }

  // This comes before OUT is made, so that a refusal leaves no folder.
  if options.subfolders and is_inside(options.out, options.photos) {
    fail CannotStart { message: "with --subfolders, OUT can't be inside PHOTOS" }
  }

  // This is asked once OUT exists, since a path such as new/../photos leads nowhere until then.
  out = io.Folder.open_or_create(options.out.path())
  if io.is_same_file(options.photos.path(), options.out.path()) {
    fail CannotStart { message: "PHOTOS and OUT are one folder, so the originals would be lost" }
  }

  if not options.replace and found.first_to_replace(out) is some(name) {
    advice = "check that it isn't an original, then add --replace"
    fail CannotStart { message: "{out.name_of(name)} would be replaced; {advice}" }
  }

  Batch {
    recipe: parsed,
    allowance: options.allowance,
    photos,
    out,
    subfolders: options.subfolders,
    found,
  }
}

// This comes just before each save, so that a damaged picture leaves no empty folder.
fn Batch.make_way(self, name: Str) {
  claim if not @subfolders {
    succeeds == not @found.unchecked.has(name) and io.Folder.make_folders never called
  }

  if @found.unchecked.get(name) is some(reason) { fail @out.error(name, reason) }
  if @subfolders { @found.make_way(@out, name) }
}

spec fn Batch.has_made_way(self, name: Str) -> Bool {
  not @found.unchecked.has(name)
    and (not @subfolders
      or any Found.make_way(found, folder, path) returned _ {
        identical(found, @found) and identical(folder, @out) and path == name
      })
}

// The error may name a link that's on the way to the picture, in PHOTOS or in OUT.
fn Batch.failed_by(self, name: Str, error: io.Error) -> Outcome {
  paths = [@photos.name_of(name), @out.name_of(name)]
  path = paths.first_where(picture => picture.starts_with("{error.path}/")) else error.path
  :failed(describe(io.Error { ..error, path }))
}

fn Batch.refuse_to_replace(self, name: Str) -> Outcome {
  :failed("{@out.name_of(name)}: it's one of the originals, so it can't be replaced")
}

// Returns none if there's no room for the picture's survey just now, or if it has to be read whole.
// That goes for one that changes meanwhile too, since reading it whole tries again until it's
// steady. And if there's a backdrop line, any pixel may turn out to depend on the last row.
fn Batch.adjust_in_pieces(self, name: Str) -> Outcome? {
  claim never panics
  claim before Original.open(folder, path) { identical(folder, @photos) and path == name }
  claim before Original.adjust(_, steps, allowance, folder, path) {
    Recipe { steps } == @recipe
      and allowance == @allowance
      and identical(folder, @out)
      and path == name
  }

  claim before Original.adjust(_) { @has_made_way(name) }
  claim every Original.adjust returned saved {
    result is some(:written(easing, none)) and easing == saved.easing
  }

  claim result is none | some(:failed(_)) or Original.adjust returned _

  if @recipe.backdrop is not none { return none }

  {
    original = try Original.open(@photos, name)

    // Running out of memory here would end the program. `tasks.isolated` would prevent that too,
    // but it hands each read and write to another thread, and a batch takes half as long again.
    survey_bytes = try Size.of(highlights.survey_bytes(@allowance, original.pixel_count()))
    _room = try runtime.reserve(survey_bytes)
    @make_way(name)
    {
      some(:written(original.adjust(@recipe.steps, @allowance, @out, name).easing, none))
    } catch io.Error { reason: :changed, .. } {
      steady.wait(@photos, name)
      none
    }
  } catch e {
    match e {
      io.Error(error) => @failed_by(name, error)
      OriginalInTheWay(_) => @refuse_to_replace(name)
    }
  }
}

fn Batch.adjust_whole(self, name: Str) -> Outcome {
  claim never panics
  claim before steady.read(folder, path) { identical(folder, @photos) and path == name }
  claim before whole.adjust(given, allowance, original) {
    given == @recipe and allowance == @allowance and last steady.read returned original
  }

  claim before io.Folder.save(folder, path, bytes) {
    identical(folder, @out)
      and path == name
      and last whole.adjust returned adjusted
      and adjusted.file == bytes
  }

  claim before io.Folder.save(_) { @has_made_way(name) }
  claim if result is :written(easing, warning) {
    io.Folder.save returned _
      and last whole.adjust returned adjusted
      and easing == adjusted.easing
      and (warning is none) == (adjusted.doubt is none)
  } else {
    io.Folder.save never returned _
  }

  {
    adjusted = whole.adjust(@recipe, @allowance, steady.read(@photos, name))
    @make_way(name)
    @out.save(name, adjusted.file)
    warning = adjusted.doubt.map(doubt => "{@photos.name_of(name)}: {doubt.message()}")
    :written(adjusted.easing, warning)
  } catch e {
    match e {
      io.Error(error) => @failed_by(name, error)
      ppm.Problem(problem) => :failed("{@photos.name_of(name)}: {problem.message}")
      NoProduct(_) => :failed("{@photos.name_of(name)}: the whole picture is backdrop")
      OriginalInTheWay(_) => @refuse_to_replace(name)
    }
  }
}

// Running out of memory makes this fail, and doesn't end the program.
fn Batch.adjust_isolated(self, name: Str) -> Outcome { tasks.isolated(() => @adjust_whole(name)) }

// Returns none if memory ran out, which may be the doing of the pictures on the other cores.
fn Batch.adjust_beside_others(self, name: Str) -> Outcome? {
  some(@adjust_isolated(name)) catch tasks.StopReport(_) { none }
}

fn Batch.adjust_alone(self, name: Str) -> Outcome {
  (@adjust_in_pieces(name) else @adjust_isolated(name)) catch stop {
    :failed("{@photos.name_of(name)}: {stop}")
  }
}

// Returns none if the name is a picture's.
fn Batch.as_unlisted(self, name: Str) -> Outcome? {
  :unlisted(describe(try @found.unlisted.get(name)))
}

// Hands each picture to one worker, and keeps what became of it.
type Worklist { outcomes: List<Outcome?>, taken: Size = 0 }

fn Worklist.next(edit self) -> Size? {
  if @taken == @outcomes.size { return none }
  @taken += 1
  @taken - 1
}

fn Worklist.record(edit self, index: Size, take outcome: Outcome?) { @outcomes[index] = outcome }

fn Worklist.results(self) -> List<Outcome?> { @outcomes }

locked port Work = Worklist { next, record, results }

// A worker spends much of its time waiting for a sync. With only one for each core, the cores and
// the disk would take turns at standing idle.
const spare_workers = 4
const most_workers = 256  // This limit comes from `cores.each`.

fn Batch.adjust_all_in_pieces(self) -> List<Outcome?> {
  names = @found.names
  worker_count = min(cores.count() + spare_workers, min(names.size, most_workers))
  with Work = Worklist { outcomes: List.filled(names.size, none) } {
    cores.each(worker_count, _ => {
      while Work.next() is some(index) {
        Work.record(index, @as_unlisted(names[index]) else @adjust_in_pieces(names[index]))
      }
    })

    Work.results()
  }
}

// Whole pictures take a lot of memory, so they come afterward, and only one to a core. A picture
// fails for want of memory only once it has had all of it.
fn Batch.adjust_all(self) -> List<Outcome> {
  claim result.size == @found.names.size

  names = @found.names
  indexes = List.filled_by(names.size, index => index)
  first = @adjust_all_in_pieces()
  second = cores.map(indexes, index => first[index] else @adjust_beside_others(names[index]))
  indexes.map(index => second[index] else @adjust_alone(names[index]))
}

pub fn main() -> u8 {
  // The batch that was asked for is the one that's run, and its outcomes are the ones reported.
  claim before prepare(given) {
    last cli.read<Options> returned asked and identical(given, asked)
  }

  claim before Batch.adjust_all(run) {
    any prepare returned prepared { identical(run, prepared) }
  }

  claim before report.print(names, outcomes) {
    any Batch.adjust_all(run) returned results { names == run.found.names and outcomes == results }
  }

  claim every report.print returned code { result == code }
  claim after Batch.adjust_all returned _ { report.print called }

  options = cli.read<Options>("adjust") catch e { return cli.report(e) }
  batch = prepare(options) catch e {
    match e {
      io.Error(error) => print_message(describe(error))
      CannotStart(refusal) => print_message(refusal.message)
    }

    return cannot_start_code
  }

  report.print(batch.found.names, batch.adjust_all())
}
