import file_details
import system { FakeDisk }
import ./tree { photos_with, search_all }

with Fs, Disk, FileInfo, FileControl = FakeDisk.new()

// OUT as --replace leaves it, but without the checks at the start, so it may be any folder.
pub fn trusted(path: Path, found: Found, subfolders: Bool = true) -> Destination {
  folder = io.Folder.open_or_create(path)
  Destination { folder, subfolders, original_folders: found.folders, unchecked: Map() }
}

test "a picture's folders are made, or it's told why not" {
  out = trusted("out", search_all(photos_with(["mugs/blue/a.ppm"])))
  out.make_way("a.ppm")
  out.make_way("mugs/blue/a.ppm")
  expect out.folder.walk(enter: _ => true).map(entry => entry.name) == ["mugs", "mugs/blue"]

  out.folder.save("note", "a file")
  file_details.make_symlink("../in/mugs", "out/link")
  below = each("a.ppm", "blue/a.ppm")
  expect out.make_way("note/{below}") fails :by_error(:not_folder)
  expect out.make_way("link/{below}") fails :by_error(:link)
}

test "there's no way to a path that holds an original" {
  found = search_all(photos_with(["a.ppm", "mugs/a.ppm", "mugs/blue/a.ppm", ".new/a.ppm"]))
  (above, below) = (trusted(".", found), trusted("in/mugs", found))
  expect above.make_way(each("in/a.ppm", "in/mugs/a.ppm")) fails :by_original
  expect below.make_way(each("a.ppm", "blue/a.ppm")) fails :by_original

  above.make_way("mugs/a.ppm")
  below.make_way("b.ppm")
  trusted("in/.new", found).make_way("a.ppm")
}

test "there's no way to an original below a subfolder that couldn't be listed" {
  photos = photos_with(["mugs/blue/a.ppm"])
  file_details.chmod("in/mugs", 0)
  found = search_all(photos)
  file_details.chmod("in/mugs", 0x1ff)
  expect found.pictures.is_empty() and found.unlisted.map(folder => folder.name) == ["mugs"]
  expect trusted(".", found).make_way("in/mugs/blue/a.ppm") fails :by_original
}
