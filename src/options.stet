// The command line. The comments on `Options` are what --help prints.
import cli
import ./highlights { Allowance }

// Applies the recipe to each .ppm picture in the folder PHOTOS, and saves the results in OUT.
pub data Options {
  recipe: cli.File,            // a text file with one step to a line, such as "brighten 20"
  photos: cli.File,            // the folder of originals, which are never changed
  out: cli.File,               // the folder for the new pictures, which is made if it's missing
  allowance: Allowance = 0.5,  // how much of a product brightening may push to pure white
  subfolders: Bool,            // also do every folder under PHOTOS, saving at the same paths in OUT
  replace: Bool,               // replace files in OUT, trusting that they aren't originals
}

pub Options is cli.Cli {
  recipe as "RECIPE", photos as "PHOTOS", out as "OUT", allowance as "--allow-white PERCENT"
}
