import file_details
import system { FakeDisk }

with Fs, Disk, FileInfo, FileControl = FakeDisk.new()

pub fn photos_with(paths: [Text]) -> io.Folder {
  for path in paths { Fs.write_file("in/{path}", "") }
  io.Folder.open_or_create("in")
}

test "pictures are found at any depth, in order of their whole paths" {
  paths: List<Text> = [
    "mugs-old/a.ppm", "mugs.ppm", "mugs/a.ppm", "mugs/b/c/a.ppm", "set.ppm/B.PPM", "z.ppm",
  ]
  photos = photos_with(paths + [".trash/a.ppm", "mugs/.old/b/a.ppm", "mugs/._a.ppm", "notes/a.txt"])
  expect search_all(photos).pictures == paths
  expect search_top(photos).pictures == ["mugs.ppm", "set.ppm", "z.ppm"]
}

test "a link isn't entered, and is a picture just if it's named like one" {
  photos = photos_with(["mugs/a.ppm"])
  file_details.make_symlink("mugs", "in/cups")
  file_details.make_symlink("mugs", "in/cups.ppm")
  file_details.make_symlink("..", "in/mugs/up")
  expect search_all(photos).pictures == ["cups.ppm", "mugs/a.ppm"]
}

test "a subfolder that can't be listed is noted, and the search goes on" {
  photos = photos_with(["a/a.ppm", "b/locked/a.ppm", "b/z.ppm", "c/a.ppm"])
  file_details.chmod("in/b/locked", 0)
  found = search_all(photos)
  expect found.pictures == ["a/a.ppm", "b/z.ppm", "c/a.ppm"]
  expect found.unlisted == [Unlisted { name: "b/locked", error: photos.error("b/locked", :denied) }]
}

table Part | text: Str {
  plain    | "a"
  dashed   | "a-b"
  capital  | "B"
  suffixed | "b.ppm"
  hidden   | ".a"
}

table Leaf | text: Str | is_picture: Bool {
  plain    | "a.ppm"   | true
  capital  | "A.PPM"   | true
  hidden   | ".a.ppm"  | false
  other    | "a.ppm~"  | false
}

test "in any tree, just the pictures with nothing hidden in their paths are found" (
  files: List<(List<Part>, Leaf)>,
) {
  var paths = List<Text>(), pictures = Set<Text>()
  for (parts, leaf) in files {
    path = parts.map(part => "{part.text}/").join("") + leaf.text
    paths.push(path)
    if leaf.is_picture and not parts.has(:hidden) { pictures.add(path) }
  }

  expect search_all(photos_with(paths)).pictures == pictures.keys().sorted()
}
