// Finds the pictures in PHOTOS. A picture's name is its path under PHOTOS, such as mugs/front.ppm.
import io

pub data Found {
  names: List<Text> = [],                 // The pictures and the unlisted subfolders, in order.
  unlisted: Map<Text, io.Error> = Map(),  // Why each of those subfolders couldn't be listed.
}

// Hidden files are left out, since a Mac puts a ._name.ppm beside each picture that it copies.
fn is_hidden(name: Str) -> Bool { name.starts_with(".") }

fn is_picture_name(name: Str) -> Bool {
  name.lower_ascii().ends_with(".ppm") and not is_hidden(name)
}

pub fn search_top(photos: io.Folder) -> Found {
  Found { names: photos.list_names().filter(name => is_picture_name(name)) }
}

// Fails only if PHOTOS itself can't be listed. It doesn't use `io.Folder.walk`, which gives up on a
// whole folder if one name in it can't be looked up.
pub fn search_all(photos: io.Folder) -> Found {
  var found = Found {}
  var waiting = found.search(photos, "")
  while waiting.pop() is some(folder) {
    waiting.append(found.search(photos, folder)) catch error { found.add_unlisted(folder, error) }
  }

  found.names.sort()
  found
}

// Adds the pictures that are directly in one folder, and returns the subfolders to enter.
fn Found.search(edit self, photos: io.Folder, folder: Str) -> List<Text> {
  var subfolders = List<Text>()
  for name in photos.list_names(folder) {
    if is_hidden(name) { continue }
    path = if folder.is_empty() { name } else { "{folder}/{name}" }
    stat = photos.stat(path) catch error {
      // It may be a folder. If it's taken for a picture, reading it will tell.
      if is_picture_name(name) { @names.push(path) } else { @add_unlisted(path, error) }
      continue
    }

    if stat?.kind is some(:folder) {
      subfolders.push(path)
    } else if is_picture_name(name) {
      @names.push(path)
    }
  }

  subfolders
}

fn Found.add_unlisted(edit self, path: Str, take error: io.Error) {
  @names.push(path)
  @unlisted[path] = error
}
