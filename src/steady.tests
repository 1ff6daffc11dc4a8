import system { FakeDisk }

with Fs, Disk, FileInfo, FileControl = FakeDisk.new()

fn folder_with_picture() -> io.Folder {
  Fs.files["in/a.ppm"] = "first"
  io.Folder.open_to_read("in")
}

test "a file that stays as it is isn't waited for" {
  (folder, start) = (folder_with_picture(), Clock.monotonic())
  expect read(folder, "a.ppm") == "first".bytes
  expect Clock.monotonic() - start < quiet_time
}

test "a file that goes on being written is given up" {
  folder = folder_with_picture()
  file = io.open_to_write("in/a.ppm")
  _ = tasks.all(
    () => {
      expect wait(folder, "a.ppm") fails io.Error { reason: :changed, .. }
    },
    () => {
      for _ in 0..40 {
        _ = tasks.sleep(300ms)
        file.add("more")
      }
    },
  )
}

// The file seems to have grown each time that it's looked at through a handle.
type Restless { looks: Int = 0 }

Restless is Disk {
  forward open, open_like, open_to_change, open_above, save_target, draft, draft_in_turn
  forward draft_like, create_to_replace, publish, copy_range, read_at, read_at_yielding, write_at
  forward sync, sync_yielding, resize, reserve, truncate_and_reopen, size, lock, is_locked
  forward sync_parent, unlink, keep_open, free_space, close, real_path

  fn stat_file(edit self, f: system.OpenFile) -> Disk.stat_file {
    :ok(found) = Disk.stat_file(f) else panic("the fake disk doesn't fail")
    var stat = found
    @looks += 1
    stat.size += @looks
    :ok(stat)
  }
}

test "a file that changes during every reading is given up" {
  folder = folder_with_picture()
  with Disk = Restless {} {
    expect read(folder, "a.ppm") fails io.Error { reason: :changed, .. }
  }
}
