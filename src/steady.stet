// Reads a picture that another program may be rewriting, without mixing two versions of it.
import io
import tasks

// A file that has changed is taken to be finished once it has stayed the same for this long.
const quiet_time = 500ms

// A file that never settles mustn't hold up the batch for good. Each of a wait's pauses lasts for
// `quiet_time`, and each reading that sees a change is followed by a wait.
const most_pauses = 20
const most_readings = 20

// Call this on seeing a file change, since a reading can fit between two of a slow writer's writes.
// Fails with :changed if they don't stop.
pub fn wait(folder: io.Folder, name: Str) {
  for _ in 0..most_pauses {
    before = folder.stat(name)
    _ = tasks.sleep(quiet_time)
    if folder.stat(name) == before { return }
  }

  fail folder.error(name, :changed)
}

// Fails with :changed if the file's size or modification time changes meanwhile. `io.Folder.read`
// won't do, since it takes a file that has grown to have been appended to.
fn read_once(file: io.File) -> List<u8> {
  claim never uses files except [files.read]
  claim every held: List<u8> {
    if succeeds and io.holds(file.name, held) { result == held }
  }

  file.fail_if_changed(() => {
    var contents = List.filled(file.size(), u8(0))
    if file.read_at(0, edit contents) < contents.size { fail file.error(:changed) }
    contents
  })
}

pub fn read(folder: io.Folder, name: Str) -> List<u8> {
  claim before io.Folder.open(source, path) { identical(source, folder) and path == name }
  claim before read_once(file) {
    any io.Folder.open returned opened { identical(opened, file) }
  }

  claim if succeeds { last read_once returned contents and contents == result }

  for _ in 0..most_readings {
    {
      return read_once(folder.open(name))
    } catch io.Error { reason: :changed, .. } {
      wait(folder, name)
    }
  }

  fail folder.error(name, :changed)
}
