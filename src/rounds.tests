import io
import system { FakeDisk }
import ./destination
import ./highlights { Easing }
import ./recipe
import ./scenes/helpers { plain_picture }
import ./tree { Found }

with Fs, Disk, FileInfo, FileControl = FakeDisk.new()

// A batch of one picture, from `in` to `out`, in which no pixel may burn.
fn batch_of(name: Str, recipe_text: Str) -> Batch {
  found = Found { pictures: [name] }
  Batch {
    recipe: recipe.parse(recipe_text),
    allowance: 0,
    photos: io.Folder.open_to_read("in"),
    found,
    out: destination.trusted("out", found, subfolders: false),
  }
}

test "a picture that changes once it's opened is read again, and listed by what it then holds" {
  Fs.files["in/plate.ppm"] = concat(["P6 1 1 255 ", [100, 100, 100]])
  before = io.open("in/plate.ppm").stat()
  _ = tasks.sleep(1s)
  io.open_to_write("in/plate.ppm").write_at(11, [240, 240, 240])
  batch = batch_of("plate.ppm", "brighten 25")

  Disk.stat_file.answer_next(:ok(before))
  expect adjust_all(batch)
    == [:written(Easing { strength: 24, burned_in_full: 1, allowed: 0 }, none)]
  expect io.read("out/plate.ppm") == concat(["P6 1 1 255 ", [254, 254, 254]])
}

test "a retouch that starts once a picture is open, and takes a while, is waited for" {
  Fs.files["in/a.ppm"] = plain_picture(false, "", 100)
  (before, retouched) = (io.open("in/a.ppm").stat(), plain_picture(false, "", 150))
  batch = batch_of("a.ppm", "brighten 25\n{each("", "backdrop 235")}")

  (file, writes) = (io.open_to_write("in/a.ppm"), each(2, 25))
  _ = tasks.sleep(1s)
  file.write_at(0, retouched[..retouched.size / writes])
  Disk.stat_file.answer_next(:ok(before))
  (outcomes, _) = tasks.all(
    () => adjust_all(batch),
    () => {
      for done in 2..=writes {
        _ = tasks.sleep(200ms)
        file.write_at(0, retouched[..retouched.size * done / writes])
      }
    },
  )

  expect outcomes is [:written(none, _)]
  expect io.read("out/a.ppm") == plain_picture(false, "", 188)
}
