// Adjusts one of a batch's pictures, either in pieces or whole, and says what became of it.
import io
import runtime
import ./backdrop { NoProduct }
import ./destination { Blocked, Destination }
import ./highlights { Allowance }
import ./pieces { Original }
import ./ppm
import ./recipe { Recipe }
import ./report { Outcome }
import ./steady
import ./tree { Found }
import ./whole

// Everything that's settled before the first picture is touched.
pub data Batch {
  recipe: Recipe,
  allowance: Allowance,
  photos: io.Folder,
  found: Found,
  out: Destination,
}

// Reports a picture by its whole path, in PHOTOS or in OUT, even if the trouble was at a link on
// the way to it.
pub fn Batch.failed_at(self, name: Str, place: Str, reason: Str) -> Outcome {
  paths = [@photos.name_of(name), @out.folder.name_of(name)]
  path = paths.first_where(picture => picture.starts_with("{place}/")) else place
  :failed("{path}: {reason}")
}

// Turns each trouble that a picture can meet into its outcome.
inline fn Batch.outcome_of<E>(
  self,
  name: Str,
  adjust: fn() -> Outcome fails io.Error | ppm.Problem | NoProduct | Blocked | E,
) -> Outcome fails E {
  adjust() catch trouble {
    match trouble {
      io.Error(error) => @failed_at(name, error.path, "{error.reason}")
      ppm.Problem(problem) => @failed_at(name, @photos.name_of(name), problem.message)
      NoProduct(_) => @failed_at(name, @photos.name_of(name), "the whole picture is backdrop")
      Blocked(blocked) => @failed_at(name, @out.folder.name_of(name), blocked.message())
      else => fail trouble
    }
  }
}

// Why a picture wasn't done in pieces. Nothing is known to be wrong with it, so it needs another
// try.
pub type PutOff =
  | needs_whole  // It's text or damaged, its header is long, or the recipe has a backdrop line.
  | no_room      // There isn't enough memory for its survey just now.
  | changed      // It was rewritten meanwhile, and has now settled.

pub fn Batch.adjust_in_pieces(self, name: Str) -> Outcome fails PutOff {
  claim never panics
  claim before Original.open(folder, path) { identical(folder, @photos) and path == name }
  claim before Original.adjust(_, steps, allowance, folder, path) {
    Recipe { steps } == @recipe
      and allowance == @allowance
      and identical(folder, @out.folder)
      and path == name
  }

  claim before Original.adjust(_) { @out.has_made_way(name) }
  claim every Original.adjust returned saved {
    succeeds and result is :written(easing, none) and easing == saved.easing
  }

  claim fails or result is :failed(_) or Original.adjust returned _

  // Whether a pixel is backdrop may turn out to depend on the last row.
  if @recipe.backdrop is not none { fail PutOff.needs_whole }

  @outcome_of(name, () => {
    original = Original.open(@photos, name) else fail PutOff.needs_whole

    // Running out of memory here would end the program. `tasks.isolated` would prevent that too,
    // but it hands each read and write to another thread, and a batch takes half as long again.
    survey_bytes = highlights.survey_bytes(@allowance, original.pixel_count())
    _room = runtime.reserve(Size.of(survey_bytes) else fail PutOff.no_room) else fail PutOff.no_room
    @out.make_way(name)
    {
      :written(original.adjust(@recipe.steps, @allowance, @out.folder, name).easing, none)
    } catch io.Error { reason: :changed, .. } {
      steady.wait(@photos, name)
      fail PutOff.changed
    }
  })
}

pub fn Batch.adjust_whole(self, name: Str) -> Outcome {
  claim never panics
  claim before steady.read(folder, path) { identical(folder, @photos) and path == name }
  claim before whole.adjust(given, allowance, original) {
    given == @recipe and allowance == @allowance and last steady.read returned original
  }

  claim before io.Folder.save(folder, path, bytes) {
    identical(folder, @out.folder)
      and path == name
      and last whole.adjust returned adjusted
      and adjusted.file == bytes
  }

  claim before io.Folder.save(_) { @out.has_made_way(name) }
  claim if result is :written(easing, warning) {
    io.Folder.save returned _
      and last whole.adjust returned adjusted
      and easing == adjusted.easing
      and (warning is none) == (adjusted.doubt is none)
  } else {
    io.Folder.save never returned _
  }

  @outcome_of(name, () => {
    adjusted = whole.adjust(@recipe, @allowance, steady.read(@photos, name))
    @out.make_way(name)
    @out.folder.save(name, adjusted.file)
    warning = adjusted.doubt.map(doubt => "{@photos.name_of(name)}: {doubt.message()}")
    :written(adjusted.easing, warning)
  })
}
