// A picture that fails is reported by its whole path, and doesn't stop the others.
import file_details
import io
import sim
import system
import server/scenarios { CommandResult, read_file, run_command, write_file }
import ./helpers {
  as_binary, drawn, eased, most_operations, mug, paths_in, refused, vase, with_drawings,
  with_mug_and_vase,
}

test "a damaged picture is reported, and the others are still written" with scenarios {
  with_mug_and_vase(() => {
    write_file("in/bowl.ppm", "P6 2 2 255 abc")
    expect run_command("empty in out") == CommandResult {
      exit_code: 1,
      stderr: "adjust: in/bowl.ppm: it ends before its last pixel\nadjust: wrote 2 of 3 pictures\n",
    }

    expect read_file("out/bowl.ppm") is none
    expect read_file("out/mug.ppm") == mug and read_file("out/vase.PPM") == vase
  })
}

test "a picture that can't be saved is reported" with scenarios {
  with_mug_and_vase(() => {
    write_file("out/mug.ppm/keep", "a folder is in the way")
    result = run_command("empty in out")
    expect result.exit_code == 1
    expect result.stderr.starts_with("adjust: out/mug.ppm: ")
    expect read_file("out/vase.PPM") == vase
  })
}

test "each picture that fails is given its own reason" with scenarios {
  with_drawings("brighten 25\n", [("front", "a#"), ("set.ppm/a", "a#"), ("side", "a#")], () => {
    write_file("photos/deep.ppm", "P3\n1 1\n65535\n1 2 3\n")
    write_file("photos/double.ppm", drawn("a#").repeat(2))
    write_file("out/side.ppm/note", "a folder is in the way\n")
    expect run_command("look photos out") == CommandResult {
      exit_code: 1,
      stdout: eased("front.ppm", 58, 1),
      stderr: "adjust: photos/deep.ppm: its maximum value isn't 255\n"
        + "adjust: photos/double.ppm: it goes on after its last pixel\n"
        + "adjust: photos/set.ppm: it's a folder\n"
        + "adjust: out/side.ppm: it's a folder\n"
        + "adjust: wrote 1 of 5 pictures\n",
    }

    expect paths_in("out") == ["front.ppm", "side.ppm", "side.ppm/note"]
  })
}

test "warnings and failures have the picture's path" with scenarios {
  rows: List<(Str, Str)> = [
    ("spring/plates/top", ".a."),
    ("spring/mugs/top", ".#."),
    ("spring/mugs/blank", ".."),
    ("spring/shirts/top", "#"),
  ]

  with_drawings("backdrop 235\nbrighten 25\n", rows, () => {
    expect run_command("look photos out --subfolders") == CommandResult {
      exit_code: 1,
      stdout: eased("spring/plates/top.ppm", 58, 1),
      stderr: "adjust: photos/spring/mugs/blank.ppm: the whole picture is backdrop\n"
        + "adjust: photos/spring/shirts/top.ppm: no backdrop found\n"
        + "adjust: wrote 3 of 4 pictures\n",
    }

    expect read_file("out/spring/mugs/top.ppm") == drawn("WBW")
  })
}

test "a file where a picture's folder should go fails only that picture" with scenarios {
  with_drawings("brighten 25\n", [("plates/a", "a#")], () => {
    write_file("photos/mugs/a.ppm", each(copy drawn(".#").bytes, as_binary(drawn(".#"))))
    write_file("photos/bowls/torn.ppm", "P3\n2 1\n255\n50 70\n")
    write_file("out/mugs", "a note\n")
    expect run_command("look photos out --subfolders") == CommandResult {
      exit_code: 1,
      stdout: eased("plates/a.ppm", 58, 1),
      stderr: "adjust: photos/bowls/torn.ppm: it ends before its last pixel\n"
        + "adjust: out/mugs/a.ppm: it isn't a folder\n"
        + "adjust: wrote 1 of 3 pictures\n",
    }

    expect paths_in("out") == ["mugs", "plates", "plates/a.ppm"]
    expect read_file("out/mugs") == "a note\n"
  })
}

test "a picture whose folder shuts it out is reported by its own path" with scenarios {
  with_drawings("brighten 25\n", [("z", "#")], () => {
    write_file("photos/mugs/a.ppm", each(mug, vase))
    io.make_folders("out/mugs")

    // The names in these folders can be read, but they can't be opened or added to.
    (folder, mode) = each(("photos", 0x100), ("out", 0x100), ("out", 0x140))
    file_details.chmod("./{folder}/mugs", mode)
    expect run_command("look photos out --subfolders") == CommandResult {
      exit_code: 1,
      stderr: "adjust: {folder}/mugs/a.ppm: access is denied\nadjust: wrote 1 of 2 pictures\n",
    }
  })
}

// Ten folders of 99 letters. That's past the 1,000 bytes at which a log cuts a text off.
fn deep() -> Text { List.filled(10, "d".repeat(99)).join("/") }

test "a failure at a long path says which picture failed" with scenarios {
  with_drawings(
    "brighten 25\n",
    [("{deep()}/blue/front", "#"), ("{deep()}/red/front", "#")],
    () => {
      write_file("out/{deep()}/red", "a note\n")
      expect run_command("look photos out --subfolders") == CommandResult {
        exit_code: 1,
        stderr: "adjust: out/{deep()}/red/front.ppm: it isn't a folder\n"
          + "adjust: wrote 1 of 2 pictures\n",
      }
    },
  )
}

// The folder that has the trouble, which is also the one that's named in the message.
table Trouble    | folder: Str {
  damaged        | "photos"
  all_backdrop   | "photos"
  unreadable     | "photos"
  is_link        | "photos"
  folder_in_way  | "out"
  link_in_way    | "out"
  file_for_shelf | "out"
  link_for_shelf | "out"
  shut_shelf     | "out"
}

test "whatever the trouble and however long the path, a failure names its picture in full"
    with scenarios {
  set_time_limit(120s)
  (trouble, shelf) = (each(Trouble.all), each("mugs", deep(), "{deep()}/{deep()}/{deep()}"))
  picture = "{shelf}/red/a.ppm"
  with_mug_and_vase(() => {
    write_file("photos/{picture}", each(mug, vase))
    (photos, out) = (io.Folder.open_to_edit("photos"), io.Folder.open_or_create("out"))
    out.make_folders(shelf)
    match trouble {
      :damaged => photos.save(picture, "P6")
      :all_backdrop => {
        write_file("look", "backdrop 1")
        photos.save(picture, vase)
      }
      :unreadable => file_details.chmod(system.any_path("photos/{picture}"), 0)
      :is_link => {
        photos.remove(picture)
        file_details.make_symlink("b.ppm", system.any_path("photos/{picture}"))
      }
      :folder_in_way => out.make_folders(picture)
      :link_in_way => {
        out.make_folders("{shelf}/red")
        file_details.make_symlink("b.ppm", system.any_path("out/{picture}"))
      }
      :file_for_shelf => out.save("{shelf}/red", "a note")
      :link_for_shelf => file_details.make_symlink(".", system.any_path("out/{shelf}/red"))
      :shut_shelf => file_details.chmod(system.any_path("out/{shelf}"), 0x140)
    }

    result = run_command("look photos out --subfolders {each("", "--replace")}")
    expect result.exit_code == 1
    expect result.stderr.starts_with("adjust: {trouble.folder}/{picture}: ")
  })
}

test "whenever a folder on the way is swapped for a link, a failure names its picture"
    with scenarios {
  set_time_limit(120s)
  with_mug_and_vase(() => {
    write_file("photos/mugs/red/a.ppm", each(mug, vase))
    io.make_folders("out/mugs/red")
    (folder, operation) = (each("photos", "out"), each(1..=most_operations))
    (result, swapped) = sim.pause_at_file_operation(
      operation,
      1m,
      () => run_command("look photos out --subfolders"),
      _ => {
        io.rename("./{folder}/mugs", "moved")
        file_details.make_symlink("../moved", "./{folder}/mugs")
      },
    )

    if operation == most_operations { expect swapped is none }  // So none was left out.
    if result.stderr.ends_with("wrote 0 of 1 picture\n") {
      expect result.stderr.starts_with("adjust: {folder}/mugs/red/a.ppm: ")
    }
  })
}

test "refusals and unlisted subfolders have their whole paths" with scenarios {
  with_drawings("brighten 25\n", [("{deep()}/locked/a", "#")], () => {
    expect run_command("{deep()} photos out") == refused("{deep()}: no such file or folder")
    expect run_command("look {deep()} out") == refused("{deep()}: no such file or folder")

    write_file("in/mug.ppm", mug)
    write_file("{deep()}/note", "")
    expect run_command("look in {deep()}/note") == refused("{deep()}/note: it isn't a folder")

    file_details.chmod(system.any_path("photos/{deep()}/locked"), 0)
    expect run_command("look photos out --subfolders").stderr
      == "adjust: photos/{deep()}/locked: access is denied\nadjust: wrote 0 of 0 pictures\n"
  })
}
