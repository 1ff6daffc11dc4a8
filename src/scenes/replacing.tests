// Without --replace, no picture that was there when the run began is replaced.
import file_details
import io
import server/scenarios { CommandResult, read_file, run_command, write_file }
import ./helpers {
  Place, drawn, eased, everything, mug, vase, with_drawings, with_earlier_result, with_mug_and_vase,
  would_replace,
}

test "a second run needs --replace, and then goes as the first did" with scenarios {
  with_drawings("brighten 25\n", [("front", "a#"), ("side", "b#")], () => {
    out = each("out", "photos/out")
    first = run_command("look photos {out}")
    after_first = everything()
    write_file("{out}/side.ppm", "from an earlier run")
    expect run_command("look photos {out}") == would_replace("{out}/front.ppm")
    expect run_command("look photos {out} --replace") == first
    expect everything() == after_first
  })
}

test "a second run replaces the first one's pictures, if it doesn't find them" with scenarios {
  with_drawings("brighten 25\n", [("mugs/a", "#")], () => {
    write_file("empty", "")
    out: Path = each("out", ".")
    for (recipe_name, row) in [("look", "B"), ("empty", "#")] {
      expect run_command("{recipe_name} photos {out} --subfolders --replace")
        == CommandResult { stderr: "adjust: wrote 1 of 1 picture\n" }
      expect io.read_text("{out}/mugs/a.ppm") == drawn(row)
    }
  })
}

test "swapping PHOTOS and OUT stops the run" with scenarios {
  with_drawings("brighten 25\n", [("front", "a#"), ("side", "b#")], () => {
    out = each("out", "photos/out")
    write_file("{out}/other.ppm", drawn(".#"))
    expect run_command("look photos {out}") == CommandResult {
      stdout: eased("front.ppm", 58, 1) + eased("side.ppm", 73, 1),
      stderr: "adjust: wrote 2 of 2 pictures\n",
    }

    expect run_command("look {out} photos") == would_replace("photos/front.ppm")
    expect read_file("photos/front.ppm") == drawn("a#")
    expect read_file("photos/side.ppm") == drawn("b#")
    expect read_file("photos/other.ppm") is none
  })
}

test "an OUT that's another folder of originals stops the run" with scenarios {
  with_drawings("brighten 25\n", [("back", "b#"), ("front", "a#"), ("mugs/front", ".#")], () => {
    expect run_command("look photos photos/mugs") == would_replace("photos/mugs/front.ppm")
    expect read_file("photos/mugs/front.ppm") == drawn(".#")
    expect read_file("photos/mugs/back.ppm") is none
  })
}

test "the file that's named is the first in the list's order, even for a damaged picture"
    with scenarios {
  with_drawings("brighten 25\n", [("a", "#"), ("mugs", "#"), ("mugs/a", "#")], () => {
    write_file("photos/mugs-old/a.ppm", "damaged")
    for name in ["mugs/a", "mugs", "mugs-old/a"] {
      write_file("out/{name}.ppm", "")
      expect run_command("look photos out --subfolders") == would_replace("out/{name}.ppm")
    }
  })
}

test "only a file at a picture's path stops the run" with scenarios {
  with_drawings("brighten 25\n", [("a", "#"), ("b", "#"), ("c", "#"), ("locked/a", "#")], () => {
    file_details.chmod("photos/locked", 0)
    write_file("out/a.ppm/keep", "")
    write_file("out/locked", "")
    file_details.make_symlink("locked", "out/b.ppm")
    expect run_command("look photos out --subfolders {each("", "--replace")}") == CommandResult {
      exit_code: 1,
      stderr: "adjust: {io.error("out/a.ppm", :is_folder).unquoted()}\n"
        + "adjust: {io.error("out/b.ppm", :link).unquoted()}\n"
        + "adjust: photos/locked: access is denied\nadjust: wrote 1 of 3 pictures\n",
    }
  })
}

test "whatever fails, a picture that was in OUT is kept" with scenarios {
  with_earlier_result(() => {
    option = each("", "--subfolders")
    simulate(() => { _ = run_command("look one out {option}") })
    expect read_file("out/mug.ppm") == "from an earlier run"
  })
}

type Shot = back | front

test "whichever folders are named, every picture that was there is kept" (
  pictures: List<(Place, Shot)>,
  photos: Place,
  out: Place,
  subfolders: Bool,
) with scenarios {
  with_mug_and_vase(() => {
    write_file("{photos.path}/front.ppm", vase)
    for (place, shot) in pictures { write_file("{place.path}/{shot.name}.ppm", mug) }

    before = everything()
    option = if subfolders { "--subfolders" } else { "" }
    result = run_command("look {photos.path} {out.path} {option}")
    if result.exit_code == 2 {
      expect everything() == before
    } else {
      expect result.exit_code == 0 and everything() != before
      expect before.all(entry => everything().has(entry))
    }
  })
}
