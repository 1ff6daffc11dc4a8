// Adjusts a picture that has been read whole, as a text one is, and any whose backdrop is wanted.
import ./highlights { Allowance, Easing, is_eased }
import ./ppm
import ./recipe { Recipe }

// Returns the new file, and how the picture was eased.
pub fn adjust(recipe: Recipe, allowance: Allowance, take file: List<u8>) -> (List<u8>, Easing?) {
  claim if recipe.backdrop is none and ppm.decode(file) returns original {
    succeeds and any pixels: List<u8> {
      is_eased(recipe.steps, allowance, original.pixels(), pixels, result.1)
        and result.0 == original.file_with(pixels)
    }
  }

  claim if recipe == Recipe {} and ppm.decode(file) returns original {
    succeeds
      and result.1 is none
      and result.0
        == if original.form is :binary { file } else { original.file_with(original.pixels()) }
  }

  var picture = ppm.decode(file)
  easing = if recipe.backdrop is some(backdrop) {
    backdrop.adjust(recipe.steps, allowance, picture.width, edit picture.pixels())
  } else {
    highlights.adjust(recipe.steps, allowance, edit picture.pixels())
  }

  (picture.encode(), easing)
}
