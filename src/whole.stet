// Adjusts a picture that has been read whole, as a text one is, and any whose backdrop is wanted.
import ./backdrop { Doubt, is_doubt_for }
import ./highlights { Allowance, Easing, is_eased }
import ./ppm
import ./recipe { Recipe }
import ./steps { pixels_of }

pub data Adjusted { file: List<u8>, easing: Easing?, doubt: Doubt? }

pub fn adjust(recipe: Recipe, allowance: Allowance, take file: List<u8>) -> Adjusted {
  claim if recipe.backdrop is none and ppm.decode(file) returns original {
    succeeds and result.doubt is none and any pixels: List<u8> {
      is_eased(recipe.steps, allowance, original.pixels(), pixels, result.easing)
        and result.file == original.file_with(pixels)
    }
  }

  claim if recipe.backdrop is some(rule) and ppm.decode(file) returns original {
    before = pixels_of(original.pixels())
    product = rule.product(original.width, before)
    if product.is_empty() {
      fails
    } else {
      succeeds
        and is_doubt_for(before.size - product.size, before.size, result.doubt)
        and any pixels: List<u8> {
          pixels.size == original.pixels().size
            and rule.is_eased(
              recipe.steps,
              allowance,
              original.width,
              before,
              pixels_of(pixels),
              result.easing,
            )
            and result.file == original.file_with(pixels)
        }
    }
  }

  claim if recipe == Recipe {} and ppm.decode(file) returns original {
    succeeds
      and result.easing is none
      and result.file
        == if original.form is :binary { file } else { original.file_with(original.pixels()) }
  }

  var picture = ppm.decode(file)
  (easing, doubt) = if recipe.backdrop is some(backdrop) {
    backdrop.adjust(recipe.steps, allowance, picture.width, edit picture.pixels())
  } else {
    (highlights.adjust(recipe.steps, allowance, edit picture.pixels()), none)
  }

  Adjusted { file: picture.encode(), easing, doubt }
}
