// Finds the pictures in PHOTOS. A picture's name is its path under PHOTOS, and under OUT too, such
// as mugs/blue/front.ppm.
import io

// This tells a folder from any other, by whatever path it was reached.
pub data FolderId { device: Int, inode: Int }

pub fn id_of(stat: io.Stat) -> FolderId { FolderId { device: stat.device, inode: stat.inode } }

// A subfolder that couldn't be listed, or a name that couldn't be looked up and may be one.
pub data Unlisted { name: Text, error: io.Error }

// Both lists are in order of their names.
pub data Found {
  pictures: List<Text> = [],
  unlisted: List<Unlisted> = [],
  folders: Set<FolderId> = Set(),  // The folders that hold the originals.
}

// Hidden files are left out, since a Mac puts a ._name.ppm beside each picture that it copies.
fn is_hidden(name: Str) -> Bool { name.starts_with(".") }

fn is_picture_name(name: Str) -> Bool {
  name.lower_ascii().ends_with(".ppm") and not is_hidden(name)
}

pub fn search_top(photos: io.Folder) -> Found {
  Found { pictures: photos.list_names().filter(name => is_picture_name(name)) }
}

// Fails only if PHOTOS itself can't be listed. It doesn't use `io.Folder.walk`, which gives up on a
// whole folder if one name in it can't be looked up.
pub fn search_all(photos: io.Folder) -> Found {
  var found = Found {}
  if photos.stat() is some(stat) { found.folders.add(id_of(stat)) }
  var waiting = found.search(photos, "")
  while waiting.pop() is some(folder) {
    waiting.append(found.search(photos, folder)) catch error {
      found.unlisted.push(Unlisted { name: folder, error })
    }
  }

  found.pictures.sort()
  found.unlisted.sort_by(folder => folder.name[..])
  found
}

// Adds the pictures that are directly in one folder, and returns the subfolders to enter.
fn Found.search(edit self, photos: io.Folder, folder: Str) -> List<Text> {
  var subfolders = List<Text>()
  for name in photos.list_names(folder) {
    if is_hidden(name) { continue }
    path = if folder.is_empty() { name } else { "{folder}/{name}" }
    stat = photos.stat(path) catch error {
      // It may be a folder. If it's taken for a picture, reading it will tell.
      if is_picture_name(name) {
        @pictures.push(path)
      } else {
        @unlisted.push(Unlisted { name: path, error })
      }

      continue
    }

    if stat is some(entry) and entry.kind is :folder {
      @folders.add(id_of(entry))
      subfolders.push(path)
    } else if is_picture_name(name) {
      @pictures.push(path)
    }
  }

  subfolders
}
