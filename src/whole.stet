// Adjusts a picture that has been read whole, as a text one is.
import ./highlights { Allowance, Easing, is_eased }
import ./ppm
import ./steps { Step }

// Returns the new file, and how the picture was eased.
pub fn adjust(recipe: [Step], allowance: Allowance, take file: List<u8>) -> (List<u8>, Easing?) {
  claim if ppm.decode(file) returns original {
    succeeds and any pixels: List<u8> {
      is_eased(recipe, allowance, original.pixels(), pixels, result.1)
        and result.0 == original.file_with(pixels)
    }
  }

  claim if recipe.is_empty() and ppm.decode(file) returns original {
    succeeds
      and result.1 is none
      and result.0
        == if original.form is :binary { file } else { original.file_with(original.pixels()) }
  }

  var picture = ppm.decode(file)
  easing = highlights.adjust(recipe, allowance, edit picture.pixels())
  (picture.encode(), easing)
}
