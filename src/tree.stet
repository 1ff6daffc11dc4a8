// Finds the pictures in PHOTOS, and makes way for them in OUT. A picture's name is its path under
// either, such as mugs/blue/front.ppm.
import io
import system { FsError }

// This tells a folder from any other, by whatever path it was reached.
pub data FolderId { device: Int, inode: Int }

fn id_of(stat: io.Stat) -> FolderId { FolderId { device: stat.device, inode: stat.inode } }

// A subfolder that couldn't be listed, or a name that couldn't be looked up and may be one.
pub data Unlisted { name: Text, error: io.Error }

// Both lists are in order of their names.
pub data Found {
  pictures: List<Text> = [],
  unlisted: List<Unlisted> = [],
  folders: Set<FolderId> = Set(),         // The folders that hold the originals.
  unchecked: Map<Text, FsError> = Map(),  // Pictures whose paths in OUT couldn't be looked up.
}

// Hidden files are left out, since a Mac puts a ._name.ppm beside each picture that it copies.
fn is_hidden(name: Str) -> Bool { name.starts_with(".") }

fn is_picture_name(name: Str) -> Bool {
  name.lower_ascii().ends_with(".ppm") and not is_hidden(name)
}

pub fn search_top(photos: io.Folder) -> Found {
  Found { pictures: photos.list_names().filter(name => is_picture_name(name)) }
}

// Fails only if PHOTOS itself can't be listed. It doesn't use `io.Folder.walk`, which gives up on a
// whole folder if one name in it can't be looked up.
pub fn search_all(photos: io.Folder) -> Found {
  var found = Found {}
  if photos.stat() is some(stat) { found.folders.add(id_of(stat)) }
  var waiting = found.search(photos, "")
  while waiting.pop() is some(folder) {
    waiting.append(found.search(photos, folder)) catch error {
      found.unlisted.push(Unlisted { name: folder, error })
    }
  }

  found.pictures.sort()
  found.unlisted.sort_by(folder => folder.name[..])
  found
}

// Adds the pictures that are directly in one folder, and returns the subfolders to enter.
fn Found.search(edit self, photos: io.Folder, folder: Str) -> List<Text> {
  var subfolders = List<Text>()
  for name in photos.list_names(folder) {
    if is_hidden(name) { continue }
    path = if folder.is_empty() { name } else { "{folder}/{name}" }
    stat = photos.stat(path) catch error {
      // It may be a folder. If it's taken for a picture, reading it will tell.
      if is_picture_name(name) {
        @pictures.push(path)
      } else {
        @unlisted.push(Unlisted { name: path, error })
      }

      continue
    }

    if stat is some(entry) and entry.kind is :folder {
      @folders.add(id_of(entry))
      subfolders.push(path)
    } else if is_picture_name(name) {
      @pictures.push(path)
    }
  }

  subfolders
}

// Whether each picture's path in OUT was seen to hold no file, or else was noted as unchecked.
pub spec fn Found.has_checked(self, out: io.Folder) -> Bool {
  every name in @pictures {
    @unchecked.has(name) or any io.Folder.stat(folder, path) returned stat {
      identical(folder, out) and path == name and stat?.kind is not some(:file)
    }
  }
}

// Returns the first picture that has a file at its path in OUT. A folder or a link doesn't count,
// since a save never replaces one. If a path can't be looked up, a file may be there, so that
// picture is noted as one that mustn't be saved.
pub fn Found.first_to_replace(edit self, out: io.Folder) -> Text? {
  claim @pictures == old @pictures and identical(@unlisted, old @unlisted)
  claim if result is none { @has_checked(out) }
  claim if result is some(first) {
    @pictures.has(first) and any io.Folder.stat(folder, path) returned stat {
      identical(folder, out) and path == first and stat?.kind is some(:file)
    }
  }

  for name in @pictures {
    stat = out.stat(name) catch error {
      @unchecked[name] = error.reason
      continue
    }

    if stat?.kind is some(:file) { return name }
  }

  none
}

pub type OriginalInTheWay {}

// Makes the folder that a picture is about to be saved in. If PHOTOS is inside OUT, an original may
// be at the picture's path, and then this fails.
pub fn Found.make_way(self, out: io.Folder, name: Str) {
  claim before io.Folder.make_folders(parent, path) {
    identical(parent, out) and name.starts_with("{path}/")
  }

  {
    if @has_original_at(out, name) { fail OriginalInTheWay {} }
    folder = folder_of(name)
    if not folder.is_empty() { out.make_folders(folder) }
  } catch io.Error(error) {
    // The error may name a folder, but it's the picture that has to be reported.
    fail out.error(name, error.reason)
  }
}

// This goes by the file's folders and not by the file, since replacing a hard link to an original
// does no harm. It asks about each of them, since the search may not have reached the nearest.
fn Found.has_original_at(self, out: io.Folder, name: Str) -> Bool {
  if out.stat(name)?.kind is not some(:file) { return false }

  var path = name
  while not path.is_empty() {
    path = folder_of(path)
    if out.stat(path) is some(folder) and @folders.has(id_of(folder)) { return true }
  }

  false
}

fn folder_of(name: Str) -> Str {
  (folder, file) = name.cut_last('/')
  if file is none { "" } else { folder }
}
