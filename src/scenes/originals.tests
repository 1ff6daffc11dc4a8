// The originals stay as they are, even with --replace, however PHOTOS and OUT overlap.
import file_details
import io
import server/scenarios { CommandResult, read_file, run_command, write_file }
import ./helpers {
  Place, drawn, eased, everything, mug, refused, vase, with_drawings, with_mug_and_vase,
}

test "the originals' folder can't be the output" with scenarios {
  with_mug_and_vase(() => {
    expect run_command("look in {each("in", "./in/", "in/../in")} {each("", "--replace")}")
      == refused("PHOTOS and OUT are one folder, so the originals would be lost")
    expect read_file("in/mug.ppm") == mug
  })
}

const out_inside = "with --subfolders, OUT can't be inside PHOTOS"

test "with subfolders, an OUT inside PHOTOS is refused" with scenarios {
  with_drawings("brighten 25\n", [("back", "b#"), ("front", "a#"), ("mugs/front", ".#")], () => {
    before = everything()
    expect run_command("look photos photos/new --subfolders {each("", "--replace")}")
      == refused(out_inside)
    expect everything() == before
    expect run_command("look photos photos-new --subfolders") == CommandResult {
      stdout: eased("back.ppm", 73, 1) + eased("front.ppm", 58, 1) + eased("mugs/front.ppm", 24, 1),
      stderr: "adjust: wrote 3 of 3 pictures\n",
    }
  })
}

test "with subfolders, an OUT below a part of PHOTOS that can't be listed is refused"
    with scenarios {
  with_drawings("brighten 25\n", [("a", "#"), ("b", "#"), ("locked/new/a", "c")], () => {
    file_details.chmod("photos/locked", 0x40)  // It can only be passed through.
    expect run_command("look photos photos/locked/new --subfolders --replace")
      == refused(out_inside)
    expect read_file("photos/locked/new/a.ppm") == drawn("c")
  })
}

// The ways to name a folder that's there, and one that's missing.
table Route | start: Str | end: Str {
  direct    | ""         | ""
  dotted    | "in/../"   | "/."
  linked    | "here/"    | ""
  missing   | ""         | "/new/spring"
  both      | "here/"    | "/.new"
}

test "with subfolders, a run is refused just if its results would be among its originals"
    with scenarios {
  set_time_limit(120s)
  (photos, out, route) = (each(Place.top, :mugs), each(Place.all), each(Route.all))
  with_mug_and_vase(() => {
    for place in Place.all { write_file("{place.path}/front.ppm", mug) }
    file_details.make_symlink(".", "here")

    before = everything()
    command = "look {photos.path} {route.start}{out.path}{route.end} --subfolders"
    result = run_command("{command} {each("", "--replace")}")
    if photos == out and route is :direct | :dotted | :linked {
      expect result == refused("PHOTOS and OUT are one folder, so the originals would be lost")
    } else {
      is_inside = "{out.path}/".starts_with("{photos.path}/")
      expect (result == refused(out_inside)) == is_inside
    }

    expect (everything() == before) == (result.exit_code == 2)
  })
}

// No fault gets a run past the refusal, so stet notes that none interrupted a write.
test "whatever fails with subfolders, nothing is saved in an OUT inside PHOTOS" with scenarios {
  with_drawings("brighten 25\n", [("a", "#"), ("mugs/blue/a", "c")], () => {
    before = everything()
    simulate(() => {
      _ = run_command("look photos photos/mugs/blue --subfolders --replace")
    })

    expect everything() == before
  })
}

test "whatever fails, the originals in an OUT that's inside PHOTOS stay" with scenarios {
  with_drawings("brighten 25\n", [("a", "#"), ("mugs/blue/b", "c")], () => {
    option = each("", "--replace")
    simulate(() => {
      if run_command("look photos photos/mugs/blue {option}").exit_code == 0 {
        expect read_file("photos/mugs/blue/a.ppm") == drawn("B")
      }
    })

    expect read_file("photos/a.ppm") == drawn("#")
    expect read_file("photos/mugs/blue/b.ppm") == drawn("c")
  })
}

fn not_replaced(path: Str) -> Text {
  "adjust: {path}: it's one of the originals, so it can't be replaced\n"
}

test "no original is replaced, though one of PHOTOS and OUT is inside the other" with scenarios {
  with_mug_and_vase(() => {
    original = each(mug, vase)
    names: List<Text> = ["a.ppm", "b.ppm", "new/a.ppm", "photos/b.ppm"]
    for name in names { write_file("photos/{name}", original) }
    expect run_command("look photos . --subfolders --replace") == CommandResult {
      exit_code: 1,
      stderr: not_replaced("photos/b.ppm") + "adjust: wrote 3 of 4 pictures\n",
    }

    expect run_command("look photos photos/new --subfolders --replace") == refused(out_inside)

    photos = io.Folder.open_to_read("photos")
    expect names.all(name => photos.read_text(name) == original)
  })
}

// README.md gives this as a limit.
test "with PHOTOS inside OUT, a picture is saved at a free path inside PHOTOS" with scenarios {
  with_drawings("brighten 25\n", [], () => {
    for (name, row) in [("a", "a#"), ("photos/a", "b#"), ("photos/b", ".#")] {
      write_file("shop/photos/{name}.ppm", drawn(row))
    }

    expect run_command("look shop/photos shop --subfolders --replace") == CommandResult {
      exit_code: 1,
      stdout: eased("a.ppm", 58, 1) + eased("photos/b.ppm", 24, 1),
      stderr: not_replaced("shop/photos/a.ppm") + "adjust: wrote 2 of 3 pictures\n",
    }

    expect read_file("shop/photos/a.ppm") == drawn("a#")
    expect run_command("look shop/photos check") == CommandResult {
      stdout: eased("a.ppm", 58, 1) + eased("b.ppm", 0, 1),
      stderr: "adjust: wrote 2 of 2 pictures\n",
    }
  })
}

test "an original isn't replaced though it's below a subfolder that can't be listed"
    with scenarios {
  with_drawings("brighten 25\n", [("locked/new/a", "c"), ("photos/locked/new/a", "#")], () => {
    file_details.chmod("photos/locked", 0x40)  // It can only be passed through.
    expect run_command("look photos . --subfolders --replace") == CommandResult {
      exit_code: 1,
      stderr: "adjust: photos/locked: access is denied\n"
        + not_replaced("photos/locked/new/a.ppm")
        + "adjust: wrote 0 of 1 picture\n",
    }

    expect read_file("photos/locked/new/a.ppm") == drawn("c")
  })
}

test "whatever fails, the originals in a PHOTOS that's inside OUT stay" with scenarios {
  with_drawings("brighten 25\n", [("a", "c"), ("photos/a", "#")], () => {
    simulate(() => { _ = run_command("look photos . --subfolders --replace") })
    expect read_file("photos/a.ppm") == drawn("c")
  })
}
