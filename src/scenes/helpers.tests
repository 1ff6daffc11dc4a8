// A scene runs the real main on a simulated machine. Each other file in this folder has the scenes
// of one rule, and this one has what they share.
import io
import server/scenarios { CommandResult, read_file_bytes, write_file }
import ../main
import ../ppm

pub const mug = "P3\n2 1\n255\n100 100 100\n200 100 0\n"
pub const vase = "P6\n2 1\n255\n((2<FP"

// A text picture with a letter for each pixel, and a space between its rows. A dot is nearly white
// paper, and # is blue.
pub fn drawn(drawing: Str) -> Text {
  rows = drawing.words().list()
  var file = "P3\n{rows[0].size} {rows.size}\n255\n"
  for mark in rows.join("").bytes {
    file.add(match mark {
      '.' => "240 240 240\n"
      '#' => "50 70 130\n"
      'W' => "255 255 255\n"
      'B' => "63 88 163\n"  // Blue, after `brighten 25`.
      'g' => "250 250 250\n"
      'y' => "250 250 234\n"
      'l' => "235 235 235\n"
      'a' => "228 226 222\n"
      'b' => "215 215 215\n"
      'c' => "170 170 170\n"
      else => panic("no such color")
    })
  }

  file
}

pub fn as_binary(text_file: Str) -> List<u8> {
  picture = ppm.decode(text_file.bytes) catch _ { panic("it isn't a picture") }
  concat(["P6 {picture.width} {picture.pixels().size / 3 / picture.width} 255 ", picture.pixels()])
}

// Starts with a text picture and a binary one in `in`, and the recipes `look` and `empty`.
pub fn with_mug_and_vase(scene: fn()) {
  files: [(Str, [u8])] = [
    ("look", "brighten 25"),
    ("empty", ""),
    ("in/mug.ppm", mug),
    ("in/vase.PPM", vase),
    ("in/._mug.ppm", "not a picture"),
    ("in/prices.txt", "not a picture"),
  ]

  scenarios.run(main.main, autostart: false, files: files, scene)
}

// Starts with each picture `drawn` at photos/NAME.ppm, and the given recipe in `look`.
pub fn with_drawings(recipe: Str, drawings: [(Str, Str)], scene: fn()) {
  scenarios.run(main.main, autostart: false, () => {
    write_file("look", recipe)
    for (name, drawing) in drawings { write_file("photos/{name}.ppm", drawn(drawing)) }
    scene()
  })
}

// Starts with one/mug.ppm, an earlier out/mug.ppm, and the recipes `look` and `empty`. There's one
// picture, since it's each picture that's saved whole, and not the batch. The scene runs with a
// text one, which is read whole, and with binary ones, which are read in pieces, eased and not.
pub fn with_earlier_result(scene: fn()) {
  picture = each(copy mug.bytes, copy vase.bytes, concat(["P6 1 1 255 ", [240, 240, 240]]))
  scenarios.run(
    main.main,
    autostart: false,
    files: [("look", "brighten 25"), ("empty", "")],
    () => {
      write_file("one/mug.ppm", picture)
      write_file("out/mug.ppm", "from an earlier run")
      scene()
    },
  )
}

// A line of the list.
pub fn eased(path: Str, strength: Int, burned: Int, allowed: Int = 0) -> Text {
  "{path}: brightening reduced to {strength}% "
    + "(burned pixels: {burned.with_commas()} at 100%, {allowed} allowed)\n"
}

pub fn refused(message: Str) -> CommandResult {
  CommandResult { exit_code: 2, stderr: "adjust: {message}\n" }
}

pub fn would_replace(path: Str) -> CommandResult {
  refused("{path} would be replaced; check that it isn't an original, then add --replace")
}

// Everything below a folder, whether it's a file or not.
pub fn paths_in(folder: Path) -> List<Text> {
  io.walk(folder, _ => true).map(entry => entry.name).sorted()
}

// Each folder below the working one has none, and each file has its contents.
pub fn everything() -> List<(Text, List<u8>?)> {
  paths_in(".").map(path => (path, read_file_bytes(path)))
}

// This is more file operations than a run on one small picture makes.
pub const most_operations = 60

// A picture of one level, which takes several reads.
pub fn plain_picture(is_text: Bool, comment: Str, level: u8) -> List<u8> {
  if is_text {
    concat(["P3 {comment}100 10 255\n", "{level} {level} {level}\n".repeat(1000)])
  } else {
    concat(["P6 {comment}100 40 255\n", List.filled(12_000, level)])
  }
}

// These are few, so that drawn pictures often share a path, and one folder often holds another.
pub table Place | path: Path {
  top           | "shop"
  mugs          | "shop/mugs"
  nested        | "shop/mugs/mugs"
  hidden        | "shop/.old"
  elsewhere     | "out"
}
