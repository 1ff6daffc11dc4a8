// Gets a batch ready to run, or refuses to start.
import cli
import io
import system
import ./batch { Batch }
import ./options { Options }
import ./recipe { Recipe }
import ./tree

pub data CannotStart { message: Text }

fn read_recipe(file: cli.File) -> Recipe {
  claim before io.open(path) { path == file.path() }
  claim before io.File.read_all(source) {
    any io.open returned opened { identical(opened, source) }
  }

  claim before recipe.parse(parsed) {
    last io.File.read_all returned bytes and bytes.utf8() == parsed
  }

  claim if succeeds { last recipe.parse returned answer and answer == result }

  // `io.read_text` would take a file that has grown to have been appended to.
  contents = io.open(file.path()).read_all()
  text = contents.utf8() else fail io.error(file.path(), :not_utf8)
  recipe.parse(text) catch line {
    fail CannotStart { message: "{file.text()}, line {line.number}: {line.problem.message}" }
  }
}

fn is_inside(out: cli.File, photos: cli.File) -> Bool {
  // `io.is_within` fails for a missing folder that's written as `new/.`, but not as `new/./`.
  given = out.setting()
  name: system.Setting = if given.ends_with("/.") { "{given}/" } else { given }
  io.is_within("{name}", photos.path()) and not io.is_same_file(photos.path(), out.path())
}

pub fn prepare(options: Options) -> Batch {
  // The batch's two folders are the ones that were named, and were found to differ.
  spec photos_path = options.photos.path()
  spec out_path = options.out.path()
  claim if succeeds {
    (any io.Folder.open_to_read(path) returned folder {
      path == photos_path and identical(folder, result.photos)
    })
      and (any io.Folder.open_or_create(path) returned folder {
        path == out_path and identical(folder, result.out)
      })
      and last io.is_same_file(photos_path, out_path) returned false
  }

  claim if succeeds and not options.replace { result.found.has_checked(result.out) }
  claim before io.Folder.open_or_create(_) {
    if options.subfolders {
      any is_inside(inner, outer) returned false {
        identical(inner, options.out) and identical(outer, options.photos)
      }
    }
  }

  claim if succeeds { result.allowance == options.allowance }
  claim if succeeds { result.subfolders == options.subfolders }
  claim if not options.subfolders { tree.search_all never called }
  claim if succeeds {
    last read_recipe(file) returned answer
      and identical(file, options.recipe)
      and answer == result.recipe
  }

  parsed = read_recipe(options.recipe)
  photos = io.Folder.open_to_read(options.photos.path())
  var found = if options.subfolders { tree.search_all(photos) } else { tree.search_top(photos) }
  if found.pictures.is_empty() and found.unlisted.is_empty() {
    fail CannotStart { message: "{photos.name} has no .ppm pictures" }
  }

  // This comes before OUT is made, so that a refusal leaves no folder.
  if options.subfolders and is_inside(options.out, options.photos) {
    fail CannotStart { message: "with --subfolders, OUT can't be inside PHOTOS" }
  }

  // This is asked once OUT exists, since a path such as new/../photos leads nowhere until then.
  out = io.Folder.open_or_create(options.out.path())
  if io.is_same_file(options.photos.path(), options.out.path()) {
    fail CannotStart { message: "PHOTOS and OUT are one folder, so the originals would be lost" }
  }

  if not options.replace and found.first_to_replace(out) is some(name) {
    advice = "check that it isn't an original, then add --replace"
    fail CannotStart { message: "{out.name_of(name)} would be replaced; {advice}" }
  }

  Batch {
    recipe: parsed,
    allowance: options.allowance,
    photos,
    out,
    subfolders: options.subfolders,
    found,
  }
}
