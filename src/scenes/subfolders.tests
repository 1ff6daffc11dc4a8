// With --subfolders, each picture is found at any depth, and saved at the same path under OUT.
import file_details
import io
import system
import server/scenarios { CommandResult, read_file, run_command, write_file }
import ./helpers { drawn, eased, mug, paths_in, refused, with_drawings }

test "each picture in a subfolder is saved at its path, just as it would be alone" with scenarios {
  rows: List<(Str, Str)> = [
    ("front", "a#"),
    ("mugs/blue/front", "c#"),
    ("mugs/white/front", ".#"),
    ("plates/front", "bb#"),
  ]

  with_drawings("brighten 25\n", rows, () => {
    expect run_command("look photos out --subfolders") == CommandResult {
      stdout: eased("front.ppm", 58, 1)
        + eased("mugs/white/front.ppm", 24, 1)
        + eased("plates/front.ppm", 73, 2),
      stderr: "adjust: wrote 4 of 4 pictures\n",
    }

    expect run_command("look out again --subfolders") == CommandResult {
      stdout: eased("front.ppm", 0, 1)
        + eased("mugs/blue/front.ppm", 77, 1)
        + eased("mugs/white/front.ppm", 0, 1)
        + eased("plates/front.ppm", 0, 2),
      stderr: "adjust: wrote 4 of 4 pictures\n",
    }

    for (name, row) in rows {
      write_file("one/a.ppm", drawn(row))
      expect run_command("look one alone --replace").exit_code == 0
      expect read_file("out/{name}.ppm") == read_file("alone/a.ppm")
    }

    expect run_command("look photos flat") == CommandResult {
      stdout: eased("front.ppm", 58, 1),
      stderr: "adjust: wrote 1 of 1 picture\n",
    }

    expect paths_in("flat") == ["front.ppm"]
  })
}

test "the list is in order of whole paths, and OUT has only the folders it needs" with scenarios {
  rows: List<(Str, Str)> = [
    ("mugs/a", ".b"),
    ("mugs", ".a"),
    ("mugs-old/a", "g."),
    ("mugs/.trash/a", "gg"),
  ]

  with_drawings("brighten 25\n", rows, () => {
    write_file("photos/set.ppm/B.PPM", drawn("ll"))
    write_file("photos/mugs/._a.ppm", "junk")
    write_file("photos/notes/sizes.txt", "small\n")
    expect run_command("look photos out --subfolders --allow-white 50") == CommandResult {
      stdout: eased("mugs-old/a.ppm", 24, 2, 1)
        + eased("mugs.ppm", 58, 2, 1)
        + eased("mugs/a.ppm", 73, 2, 1)
        + eased("set.ppm/B.PPM", 33, 2, 1),
      stderr: "adjust: wrote 4 of 4 pictures\n",
    }

    expect paths_in("out") == [
      "mugs", "mugs-old", "mugs-old/a.ppm", "mugs.ppm", "mugs/a.ppm", "set.ppm", "set.ppm/B.PPM",
    ]
  })
}

test "it's an error if there are no pictures at any depth" with scenarios {
  with_drawings("brighten 25\n", [(".trash/a", "#")], () => {
    write_file("photos/notes/sizes.txt", "small\n")
    expect run_command("look photos out --subfolders") == refused("photos has no .ppm pictures")
    expect not io.exists("out")
  })
}

test "a subfolder that can't be listed is named, and isn't counted" with scenarios {
  with_drawings("brighten 25\n", [("a/a", "#"), ("b/locked.ppm/a", "#"), ("c/a", "#")], () => {
    file_details.chmod("photos/b/locked.ppm", 0)
    expect run_command("look photos out --subfolders") == CommandResult {
      exit_code: 1,
      stderr: "adjust: photos/b/locked.ppm: access is denied\nadjust: wrote 2 of 2 pictures\n",
    }

    expect paths_in("out") == ["a", "a/a.ppm", "c", "c/a.ppm"]
    expect run_command("look photos/b again --subfolders") == CommandResult {
      exit_code: 1,
      stderr: "adjust: photos/b/locked.ppm: access is denied\nadjust: wrote 0 of 0 pictures\n",
    }
  })
}

test "unlisted subfolders are named in order among the failures" with scenarios {
  with_drawings("brighten 25\n", [], () => {
    // Each is either a folder or a damaged picture. They aren't found in this order.
    paths: List<Text> = ["a-b.ppm", "a.ppm", "a/b.ppm", "a/c/d.ppm", "b.ppm"]
    var messages = "", picture_count = 0
    for path in paths {
      if each(true, false) {
        write_file("photos/{path}/a.ppm", mug)
        file_details.chmod(system.any_path("photos/{path}"), 0)
        messages.add("adjust: photos/{path}: access is denied\n")
      } else {
        write_file("photos/{path}", "P6 2 2 255 abc")
        messages.add("adjust: photos/{path}: it ends before its last pixel\n")
        picture_count += 1
      }
    }

    expect run_command("look photos out --subfolders") == CommandResult {
      exit_code: 1,
      stderr: messages + "adjust: wrote 0 of {picture_count.with_noun("picture", "pictures")}\n",
    }
  })
}

test "a link to a folder is entered neither in PHOTOS nor in OUT" with scenarios {
  with_drawings("brighten 25\n", [("bowls/a", "#"), ("mugs/a", "#")], () => {
    write_file("elsewhere/mug.ppm", mug)
    io.make_folders("out")
    file_details.make_symlink("../elsewhere", "photos/more")
    file_details.make_symlink("../photos/mugs", "out/mugs")
    expect run_command("look photos out --subfolders") == CommandResult {
      exit_code: 1,
      stderr: "adjust: {io.error("out/mugs/a.ppm", :link).unquoted()}\n"
        + "adjust: wrote 1 of 2 pictures\n",
    }

    expect paths_in("out") == ["bowls", "bowls/a.ppm", "mugs"]
    expect read_file("photos/mugs/a.ppm") == drawn("#")
  })
}
