// Keeps the originals safe from what's saved in OUT. All of the checks are here, in two stages:
// `open` refuses a whole run at the start, and `make_way` fails one picture just before its save.
import cli
import io
import system { FsError }
import ./options { Options }
import ./tree { FolderId, Found, id_of }

// OUT, once it has passed the checks at the start.
pub type Destination {
  pub readonly folder: io.Folder,
  pub readonly subfolders: Bool,
  original_folders: Set<FolderId>,
  unchecked: Map<Text, FsError>,  // The pictures whose paths here couldn't be looked up, and why.
}

// Why a run may not use this OUT.
pub type Refusal = inside_photos | same_as_photos | would_replace(path: Text)

pub fn Refusal.message(self) -> Text {
  match self {
    :inside_photos => "with --subfolders, OUT can't be inside PHOTOS"
    :same_as_photos => "PHOTOS and OUT are one folder, so the originals would be lost"
    :would_replace(path) =>
      "{path} would be replaced; check that it isn't an original, then add --replace"
  }
}

// Makes OUT if it's missing. `found` is what the search of PHOTOS found.
pub fn Destination.open(options: Options, found: Found) -> Destination {
  // It's the folder that was named, and it was found to differ from PHOTOS.
  spec photos_path = options.photos.path()
  spec out_path = options.out.path()
  claim if succeeds {
    (any io.Folder.open_or_create(path) returned folder {
      path == out_path and identical(folder, result.folder)
    }) and last io.is_same_file(photos_path, out_path) returned false
  }

  claim if succeeds and not options.replace {
    are_checked(result.folder, found.pictures, result.unchecked)
  }

  claim before io.Folder.open_or_create(_) {
    if options.subfolders {
      any is_inside(inner, outer) returned false {
        identical(inner, options.out) and identical(outer, options.photos)
      }
    }
  }

  claim if succeeds { result.subfolders == options.subfolders }

  // This comes before OUT is made, so that a refusal leaves no folder.
  if options.subfolders and is_inside(options.out, options.photos) { fail Refusal.inside_photos }

  // This is asked once OUT exists, since a path such as new/../photos leads nowhere until then.
  out = io.Folder.open_or_create(options.out.path())
  if io.is_same_file(options.photos.path(), options.out.path()) { fail Refusal.same_as_photos }

  Destination {
    folder: out,
    subfolders: options.subfolders,
    original_folders: found.folders,
    unchecked: if options.replace { Map() } else { check_paths_are_free(out, found.pictures) },
  }
}

fn is_inside(out: cli.File, photos: cli.File) -> Bool {
  // `io.is_within` fails for a missing folder that's written as `new/.`, but not as `new/./`.
  given = out.setting()
  name: system.Setting = if given.ends_with("/.") { "{given}/" } else { given }
  io.is_within("{name}", photos.path()) and not io.is_same_file(photos.path(), out.path())
}

// Whether each picture's path in OUT was seen to hold no file, or else was noted as unchecked.
spec fn are_checked(out: io.Folder, pictures: [Text], unchecked: Map<Text, FsError>) -> Bool {
  every name in pictures {
    unchecked.has(name) or any io.Folder.stat(folder, path) returned stat {
      identical(folder, out) and path == name and stat?.kind is not some(:file)
    }
  }
}

// Fails for the first picture that has a file at its path in OUT. A folder or a link doesn't count,
// since a save never replaces one. Returns the pictures whose paths couldn't be looked up, which
// mustn't be saved, since a file may be there.
fn check_paths_are_free(out: io.Folder, pictures: [Text]) -> Map<Text, FsError> {
  claim if succeeds { are_checked(out, pictures, result) }
  claim if fails {
    any io.Folder.stat(folder, name) returned stat {
      identical(folder, out)
        and pictures.has(name)
        and stat?.kind is some(:file)
        and fails Refusal.would_replace(out.name_of(name))
    }
  }

  var unchecked = Map<Text, FsError>()
  for name in pictures {
    stat = out.stat(name) catch error {
      unchecked[name] = error.reason
      continue
    }

    if stat?.kind is some(:file) { fail Refusal.would_replace(out.name_of(name)) }
  }

  unchecked
}

// Why one picture may not be saved at its path.
pub type Blocked = by_original | by_error(FsError)

pub fn Blocked.message(self) -> Text {
  match self {
    :by_original => "it's one of the originals, so it can't be replaced"
    :by_error(reason) => "{reason}"
  }
}

// Makes the folder that a picture is about to be saved in, or fails if it mustn't be saved. Call it
// just before the save, so that a damaged picture leaves no empty folder.
pub fn Destination.make_way(self, name: Str) fails Blocked {
  claim if @unchecked.has(name) { fails }
  claim if not @subfolders {
    succeeds == not @unchecked.has(name) and io.Folder.make_folders never called
  }

  claim if succeeds and @subfolders {
    any Destination.has_original_at(out, path) returned false {
      identical(out, self) and path == name
    }
  }

  claim before io.Folder.make_folders(parent, path) {
    identical(parent, @folder) and name.starts_with("{path}/")
  }

  if @unchecked.get(name) is some(reason) { fail :by_error(reason) }
  if not @subfolders { return }

  {
    // If PHOTOS is inside OUT, the picture's path may lead back into PHOTOS.
    if @has_original_at(name) { fail Blocked.by_original }
    parent = folder_of(name)
    if not parent.is_empty() { @folder.make_folders(parent) }
  } catch io.Error(error) {
    fail :by_error(error.reason)
  }
}

// Whether the picture may now be saved.
pub spec fn Destination.has_made_way(self, name: Str) -> Bool {
  not @unchecked.has(name)
    and any Destination.make_way(out, path) returned _ { identical(out, self) and path == name }
}

// This goes by the file's folders and not by the file, since replacing a hard link to an original
// does no harm. It asks about each of them, since the search may not have reached the nearest.
fn Destination.has_original_at(self, name: Str) -> Bool {
  if @folder.stat(name)?.kind is not some(:file) { return false }

  var path = name
  while not path.is_empty() {
    path = folder_of(path)
    if @folder.stat(path) is some(above) and @original_folders.has(id_of(above)) { return true }
  }

  false
}

fn folder_of(name: Str) -> Str {
  (folder, file) = name.cut_last('/')
  if file is none { "" } else { folder }
}
