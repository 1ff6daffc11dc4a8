// Gets a batch ready to run, or refuses to start.
import cli
import io
import ./batch { Batch }
import ./destination { Destination }
import ./options { Options }
import ./recipe { Recipe }
import ./tree

pub data CannotStart { message: Text }

fn read_recipe(file: cli.File) -> Recipe {
  claim before io.open(path) { path == file.path() }
  claim before io.File.read_all(source) {
    any io.open returned opened { identical(opened, source) }
  }

  claim before recipe.parse(parsed) {
    last io.File.read_all returned bytes and bytes.utf8() == parsed
  }

  claim if succeeds { last recipe.parse returned answer and answer == result }

  // `io.read_text` would take a file that has grown to have been appended to.
  contents = io.open(file.path()).read_all()
  text = contents.utf8() else fail io.error(file.path(), :not_utf8)
  recipe.parse(text) catch line {
    fail CannotStart { message: "{file.text()}, line {line.number}: {line.problem.message}" }
  }
}

pub fn prepare(options: Options) -> Batch {
  // The batch has what the options name, and an OUT that was checked for the pictures in it.
  claim if succeeds {
    any io.Folder.open_to_read(path) returned folder {
      path == options.photos.path() and identical(folder, result.photos)
    }
  }

  claim before Destination.open(given, _) { identical(given, options) }
  claim if succeeds {
    any Destination.open(_, searched) returned opened {
      identical(searched, result.found) and identical(opened, result.out)
    }
  }

  claim if succeeds { result.allowance == options.allowance }
  claim if not options.subfolders { tree.search_all never called }
  claim if succeeds {
    last read_recipe(file) returned answer
      and identical(file, options.recipe)
      and answer == result.recipe
  }

  parsed = read_recipe(options.recipe)
  photos = io.Folder.open_to_read(options.photos.path())
  found = if options.subfolders { tree.search_all(photos) } else { tree.search_top(photos) }
  if found.pictures.is_empty() and found.unlisted.is_empty() {
    fail CannotStart { message: "{photos.name} has no .ppm pictures" }
  }

  out = Destination.open(options, found)
  Batch { recipe: parsed, allowance: options.allowance, photos, found, out }
}
