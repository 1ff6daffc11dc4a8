// These tests run the real main on a simulated machine.
import file_details
import sim
import server/scenarios {
  CommandResult, check_all_or_nothing, check_concurrent, read_file, read_file_bytes, run_command,
  write_file,
}
import ./scenes/helpers {
  as_binary, drawn, eased, everything, most_operations, mug, paths_in, refused, vase, with_drawings,
  with_earlier_result, with_mug_and_vase,
}

test "every picture is adjusted, and the originals stay" with scenarios {
  with_mug_and_vase(() => {
    expect run_command("look in out") == CommandResult { stderr: "adjust: wrote 2 of 2 pictures\n" }
    expect read_file("out/mug.ppm") == "P3\n2 1\n255\n125 125 125\n250 125 0\n"
    expect read_file("out/vase.PPM") == "P6\n2 1\n255\n22?KXd"
    expect read_file("out/prices.txt") is none
    expect read_file("in/mug.ppm") == mug and read_file("in/vase.PPM") == vase
  })
}

test "an empty recipe changes nothing" with scenarios {
  with_mug_and_vase(() => {
    expect run_command("empty in out").exit_code == 0
    expect read_file("out/mug.ppm") == mug and read_file("out/vase.PPM") == vase
  })
}

const plate = "P3\n4 1\n255\n100 100 100\n220 220 220\n240 240 240\n255 255 255\n"

test "just the pictures that were eased are listed, in order of name" with scenarios {
  with_mug_and_vase(() => {
    write_file("in/plate.ppm", plate)
    write_file("in/a\nspoon.ppm", "P3 1 1 255 254 254 254")
    expect run_command("look in out") == CommandResult {
      stdout: eased("a\u{fffd}spoon.ppm", 0, 1) + eased("plate.ppm", 24, 2),
      stderr: "adjust: wrote 4 of 4 pictures\n",
    }

    expect read_file("out/plate.ppm")
      == "P3\n4 1\n255\n106 106 106\n233 233 233\n254 254 254\n255 255 255\n"
    expect read_file("out/mug.ppm") == "P3\n2 1\n255\n125 125 125\n250 125 0\n"
  })
}

test "the owner sets the allowance" with scenarios {
  with_mug_and_vase(() => {
    write_file("in/plate.ppm", plate)
    expect run_command("look in out --allow-white 49.9").stdout == eased("plate.ppm", 62, 2, 1)
    expect run_command("look in out --allow-white 50 --replace")
      == CommandResult { stderr: "adjust: wrote 3 of 3 pictures\n" }
    expect run_command("look in again --allow-white={each("100.1", "-1", "few")}").exit_code == 2
  })
}

test "by default, one pixel in 200 may burn" with scenarios {
  with_mug_and_vase(() => {
    write_file("in/fine.ppm", "P3 200 1 255" + " 250".repeat(3) + " 9".repeat(597))
    write_file("in/over.ppm", "P3 199 1 255" + " 250".repeat(3) + " 9".repeat(594))
    expect run_command("look in out").stdout == eased("over.ppm", 7, 1)
  })
}

test "a damaged picture is reported, and the others are still written" with scenarios {
  with_mug_and_vase(() => {
    write_file("in/bowl.ppm", "P6 2 2 255 abc")
    expect run_command("empty in out") == CommandResult {
      exit_code: 1,
      stderr: "adjust: in/bowl.ppm: it ends before its last pixel\nadjust: wrote 2 of 3 pictures\n",
    }

    expect read_file("out/bowl.ppm") is none
    expect read_file("out/mug.ppm") == mug and read_file("out/vase.PPM") == vase
  })
}

test "a picture that can't be saved is reported" with scenarios {
  with_mug_and_vase(() => {
    write_file("out/mug.ppm/keep", "a folder is in the way")
    result = run_command("empty in out")
    expect result.exit_code == 1
    expect result.stderr.starts_with("adjust: out/mug.ppm: ")
    expect read_file("out/vase.PPM") == vase
  })
}

test "the originals' folder can't be the output" with scenarios {
  with_mug_and_vase(() => {
    expect run_command("look in {each("in", "./in/", "in/../in")}")
      == refused("PHOTOS and OUT are one folder, so the originals would be lost")
    expect read_file("in/mug.ppm") == mug
  })
}

test "a run that can't start says why, and writes nothing" with scenarios {
  with_mug_and_vase(() => {
    write_file("typo", "warm 5\nmute lots")
    write_file("jpegs/mug.jpg", "")
    write_file("utf16", [0xff, 0xfe])
    expect run_command("utf16 in out") == refused("utf16: it isn't UTF-8 text")
    expect run_command("jpegs in out") == refused("jpegs: it's a folder")
    expect run_command("typo in out")
      == refused("typo, line 2: the amount has to be a whole number from 0 to 100")
    expect run_command("lost in out") == refused("lost: no such file or folder")
    expect run_command("look lost out") == refused("lost: no such file or folder")
    expect run_command("look jpegs out") == refused("jpegs has no .ppm pictures")
    expect run_command("look in").exit_code == 2
    expect read_file("out/mug.ppm") is none
  })
}

test "with more pictures than workers, each is adjusted and listed once" with scenarios {
  with_mug_and_vase(() => {
    var list = ""
    for number in 10..40 {
      level: u8 = if number % 3 == 0 { 240 } else { u8(4 * number) }
      write_file("many/{number}.ppm", concat(["P6 1 1 255 ", [level; 3]]))
      if level == 240 { list.add(eased("{number}.ppm", 24, 1)) }
    }

    expect run_command("look many out")
      == CommandResult { stdout: list, stderr: "adjust: wrote 30 of 30 pictures\n" }
    for number in 10..40 {
      level: u8 = if number % 3 == 0 { 254 } else { u8(5 * number) }
      expect read_file_bytes("out/{number}.ppm") == concat(["P6 1 1 255 ", [level; 3]])
    }
  })
}

test "a header may be of any length" with scenarios {
  with_mug_and_vase(() => {
    header = "P6 #{"long ".repeat(1000)}\n2 1 255\n"
    write_file("in/wordy.ppm", header + "((2<FP")
    expect run_command("look in out") == CommandResult { stderr: "adjust: wrote 3 of 3 pictures\n" }
    expect read_file("out/wordy.ppm") == header + "22?KXd"
  })
}

test "a picture that changes once it's opened is read again, and listed by what it then holds"
    with Fs, Disk, FileInfo, FileControl = system.FakeDisk.new() {
  Fs.files["in/plate.ppm"] = concat(["P6 1 1 255 ", [100, 100, 100]])
  before = io.open("in/plate.ppm").stat()
  _ = tasks.sleep(1s)
  io.open_to_write("in/plate.ppm").write_at(11, [240, 240, 240])
  batch = Batch {
    recipe: Recipe { steps: [:tone(:brighten, 25)] },
    allowance: 0,
    photos: io.Folder.open_to_read("in"),
    out: io.Folder.open_or_create("out"),
    subfolders: false,
    found: Found { names: ["plate.ppm"] },
  }

  Disk.stat_file.answer_next(:ok(before))
  expect batch.adjust_all()
    == [:written(Easing { strength: 24, burned_in_full: 1, allowed: 0 }, none)]
  expect io.read("out/plate.ppm") == concat(["P6 1 1 255 ", [254, 254, 254]])
}

test "whatever fails, a picture is the old one or the new one" with scenarios {
  with_earlier_result(() => check_all_or_nothing("look one out --replace"))
}

test "whatever fails with a backdrop line, a picture is the old one or the new one" with scenarios {
  with_earlier_result(() => {
    write_file("look", "backdrop 245\nbrighten 25")
    check_all_or_nothing("look one out --replace")
  })
}

test "two runs at once leave one run's picture" with scenarios {
  with_earlier_result(() => check_concurrent("look one out --replace", "empty one out --replace"))
}

// A picture of several pieces is drafted at full strength, and its last pixels turn that down.
test "whatever fails, a draft that burns too much is never seen" with scenarios {
  set_time_limit(120s)
  with_mug_and_vase(() => {
    (paper, glare) = (List.filled(3 * 88_000, u8(255)), List.filled(3 * 1000, u8(240)))
    write_file("one/mug.ppm", concat(["P6 1000 89 255 ", paper, glare]))
    write_file("out/mug.ppm", "from an earlier run")
    check_all_or_nothing("look one out --replace")
  })
}

test "the counts in the last line are written alike" with scenarios {
  set_time_limit(120s)
  with_mug_and_vase(() => {
    for number in 0..1000 { write_file("many/{number}.ppm", "P6 1 1 255 abc") }
    expect run_command("empty many out").stderr == "adjust: wrote 1,000 of 1,000 pictures\n"
  })
}

test "the backdrop turns white, and the allowance is a share of the product" with scenarios {
  box = "..... .###. .###. .###. ....."
  dish = "..... .aab. .bbb. .ccc. ....."
  with_drawings("backdrop 235\nbrighten 25\n", [("box", box), ("plate", dish)], () => {
    expect run_command("look photos out --allow-white 25") == CommandResult {
      stdout: eased("plate.ppm", 73, 6, 2),
      stderr: "adjust: wrote 2 of 2 pictures\n",
    }

    expect read_file("out/box.ppm") == drawn("WWWWW WBBBW WBBBW WBBBW WWWWW")
  })
}

const shiny_products: [(Str, Str)] = [
  ("glint", ".##.. #g#.. ###.. ....."),
  ("levels", "#l#y# #l#.# #####"),
  ("pocket", "##### #...# #.#.# #.### #...# ###.#"),
]

test "highlights that the product encloses are protected" with scenarios {
  with_drawings("brighten 25\nBACKDROP 235  # paper\n", shiny_products, () => {
    expect run_command("look photos out") == CommandResult {
      stdout: eased("glint.ppm", 7, 1) + eased("levels.ppm", 24, 2),
      stderr: "adjust: wrote 3 of 3 pictures\n",
    }
  })
}

test "with everywhere, enclosed highlights are backdrop if they're light" with scenarios {
  with_drawings("backdrop 235 everywhere\nbrighten 25\n", shiny_products, () => {
    expect run_command("look photos out") == CommandResult {
      stdout: eased("levels.ppm", 35, 1),
      stderr: "adjust: wrote 3 of 3 pictures\n",
    }
  })
}

test "a recipe with no steps still whitens the backdrop, and only that" with scenarios {
  with_drawings("backdrop 235\n", [("mug", "..... .###. .#.#. .###. .....")], () => {
    expect run_command("look photos out")
      == CommandResult { stderr: "adjust: wrote 1 of 1 picture\n" }
    expect read_file("out/mug.ppm") == drawn("WWWWW W###W W#.#W W###W WWWWW")

    write_file("probe", "brighten 25\n")
    expect run_command("probe out again")
      == CommandResult { stdout: eased("mug.ppm", 24, 1), stderr: "adjust: wrote 1 of 1 picture\n" }
  })
}

test "binary and text pictures get the same pixels" with scenarios {
  with_drawings("backdrop 235{each("", " everywhere")}\nbrighten 25", shiny_products, () => {
    for (name, drawing) in shiny_products {
      write_file("binary/{name}.ppm", as_binary(drawn(drawing)))
    }

    expect run_command("look photos out") == run_command("look binary again")
    for (name, _) in shiny_products {
      expect read_file_bytes("again/{name}.ppm") == as_binary(read_file("out/{name}.ppm") else "")
    }
  })
}

test "a picture that's all backdrop fails, and leaves its earlier version" with scenarios {
  pictures: List<(Str, Str)> = [("blank", ".. .."), ("box", ".#.")]
  with_drawings("backdrop 235\nbrighten 25\n", pictures, () => {
    write_file("out/blank.ppm", "from an earlier run")
    expect run_command("look photos out --replace") == CommandResult {
      exit_code: 1,
      stderr: "adjust: photos/blank.ppm: the whole picture is backdrop\n"
        + "adjust: wrote 1 of 2 pictures\n",
    }

    expect read_file("out/blank.ppm") == "from an earlier run"
    expect read_file("out/box.ppm") == drawn("WBW")
  })
}

test "a second backdrop line stops the run" with scenarios {
  with_drawings("backdrop 235\nbrighten 25\nbackdrop 240\n", [("box", ".#.")], () => {
    expect run_command("look photos out")
      == refused("look, line 3: a recipe can have only one backdrop line")
    expect read_file("out/box.ppm") is none
  })
}

test "a picture that's nearly all backdrop is named, and written as usual" with scenarios {
  with_drawings("backdrop 120\nbrighten 100\nbrighten 25\n", [], () => {
    write_file("photos/cup.ppm", "P6\n4 3\n255\n" + "z".repeat(15) + "nnnAAA" + "z".repeat(15))
    write_file("photos/full.ppm", "P6\n2 1\n255\npppAAA")
    write_file("photos/ring.ppm", "P6\n5 4\n255\n" + "z".repeat(21) + "AAA" + "z".repeat(36))
    expect run_command("look photos out") == CommandResult {
      stdout: eased("cup.ppm", 89, 1) + eased("full.ppm", 87, 1),
      stderr: "adjust: photos/full.ppm: no backdrop found\n"
        + "adjust: photos/ring.ppm: backdrop is 95% of the picture\n"
        + "adjust: wrote 3 of 3 pictures\n",
    }

    expect read_file_bytes("out/ring.ppm")
      == concat(["P6\n5 4\n255\n", [255; 21], [163; 3], [255; 36]])
  })
}

test "pictures to look at are named in order among the failures" with scenarios {
  bead = ".".repeat(39) + "#"
  pictures: List<(Str, Str)> = [("bead", bead), ("blank", ".. .."), ("shirt", "c# ac")]
  with_drawings("backdrop 235\nbrighten 25\n", pictures, () => {
    write_file("photos/torn.ppm", "P6 2 2 255 abc")
    expect run_command("look photos out") == CommandResult {
      exit_code: 1,
      stdout: eased("shirt.ppm", 58, 1),
      stderr: "adjust: photos/bead.ppm: backdrop is 97% of the picture\n"
        + "adjust: photos/blank.ppm: the whole picture is backdrop\n"
        + "adjust: photos/shirt.ppm: no backdrop found\n"
        + "adjust: photos/torn.ppm: it ends before its last pixel\n"
        + "adjust: wrote 2 of 4 pictures\n",
    }

    expect read_file("out/blank.ppm") is none and read_file("out/shirt.ppm") is not none
  })
}

test "each picture in a subfolder is saved at its path, just as it would be alone" with scenarios {
  rows: List<(Str, Str)> = [
    ("front", "a#"),
    ("mugs/blue/front", "c#"),
    ("mugs/white/front", ".#"),
    ("plates/front", "bb#"),
  ]

  with_drawings("brighten 25\n", rows, () => {
    expect run_command("look photos out --subfolders") == CommandResult {
      stdout: eased("front.ppm", 58, 1)
        + eased("mugs/white/front.ppm", 24, 1)
        + eased("plates/front.ppm", 73, 2),
      stderr: "adjust: wrote 4 of 4 pictures\n",
    }

    expect run_command("look out again --subfolders") == CommandResult {
      stdout: eased("front.ppm", 0, 1)
        + eased("mugs/blue/front.ppm", 77, 1)
        + eased("mugs/white/front.ppm", 0, 1)
        + eased("plates/front.ppm", 0, 2),
      stderr: "adjust: wrote 4 of 4 pictures\n",
    }

    for (name, row) in rows {
      write_file("one/a.ppm", drawn(row))
      expect run_command("look one alone --replace").exit_code == 0
      expect read_file("out/{name}.ppm") == read_file("alone/a.ppm")
    }

    expect run_command("look photos flat") == CommandResult {
      stdout: eased("front.ppm", 58, 1),
      stderr: "adjust: wrote 1 of 1 picture\n",
    }

    expect paths_in("flat") == ["front.ppm"]
  })
}

test "the list is in order of whole paths, and OUT has only the folders it needs" with scenarios {
  rows: List<(Str, Str)> = [
    ("mugs/a", ".b"),
    ("mugs", ".a"),
    ("mugs-old/a", "g."),
    ("mugs/.trash/a", "gg"),
  ]

  with_drawings("brighten 25\n", rows, () => {
    write_file("photos/set.ppm/B.PPM", drawn("ll"))
    write_file("photos/mugs/._a.ppm", "junk")
    write_file("photos/notes/sizes.txt", "small\n")
    expect run_command("look photos out --subfolders --allow-white 50") == CommandResult {
      stdout: eased("mugs-old/a.ppm", 24, 2, 1)
        + eased("mugs.ppm", 58, 2, 1)
        + eased("mugs/a.ppm", 73, 2, 1)
        + eased("set.ppm/B.PPM", 33, 2, 1),
      stderr: "adjust: wrote 4 of 4 pictures\n",
    }

    expect paths_in("out") == [
      "mugs", "mugs-old", "mugs-old/a.ppm", "mugs.ppm", "mugs/a.ppm", "set.ppm", "set.ppm/B.PPM",
    ]
  })
}

test "warnings and failures have the picture's path" with scenarios {
  rows: List<(Str, Str)> = [
    ("spring/plates/top", ".a."),
    ("spring/mugs/top", ".#."),
    ("spring/mugs/blank", ".."),
    ("spring/shirts/top", "#"),
  ]

  with_drawings("backdrop 235\nbrighten 25\n", rows, () => {
    expect run_command("look photos out --subfolders") == CommandResult {
      exit_code: 1,
      stdout: eased("spring/plates/top.ppm", 58, 1),
      stderr: "adjust: photos/spring/mugs/blank.ppm: the whole picture is backdrop\n"
        + "adjust: photos/spring/shirts/top.ppm: no backdrop found\n"
        + "adjust: wrote 3 of 4 pictures\n",
    }

    expect read_file("out/spring/mugs/top.ppm") == drawn("WBW")
  })
}

test "a file where a picture's folder should go fails only that picture" with scenarios {
  with_drawings("brighten 25\n", [("plates/a", "a#")], () => {
    write_file("photos/mugs/a.ppm", each(copy drawn(".#").bytes, as_binary(drawn(".#"))))
    write_file("photos/bowls/torn.ppm", "P3\n2 1\n255\n50 70\n")
    write_file("out/mugs", "a note\n")
    expect run_command("look photos out --subfolders") == CommandResult {
      exit_code: 1,
      stdout: eased("plates/a.ppm", 58, 1),
      stderr: "adjust: photos/bowls/torn.ppm: it ends before its last pixel\n"
        + "adjust: out/mugs/a.ppm: it isn't a folder\n"
        + "adjust: wrote 1 of 3 pictures\n",
    }

    expect paths_in("out") == ["mugs", "plates", "plates/a.ppm"]
    expect read_file("out/mugs") == "a note\n"
  })
}

test "it's an error if there are no pictures at any depth" with scenarios {
  with_drawings("brighten 25\n", [(".trash/a", "#")], () => {
    write_file("photos/notes/sizes.txt", "small\n")
    expect run_command("look photos out --subfolders") == refused("photos has no .ppm pictures")
    expect not io.exists("out")
  })
}

test "a subfolder that can't be listed is named, and isn't counted" with scenarios {
  with_drawings("brighten 25\n", [("a/a", "#"), ("b/locked.ppm/a", "#"), ("c/a", "#")], () => {
    file_details.chmod("photos/b/locked.ppm", 0)
    expect run_command("look photos out --subfolders") == CommandResult {
      exit_code: 1,
      stderr: "adjust: photos/b/locked.ppm: access is denied\nadjust: wrote 2 of 2 pictures\n",
    }

    expect paths_in("out") == ["a", "a/a.ppm", "c", "c/a.ppm"]
    expect run_command("look photos/b again --subfolders") == CommandResult {
      exit_code: 1,
      stderr: "adjust: photos/b/locked.ppm: access is denied\nadjust: wrote 0 of 0 pictures\n",
    }
  })
}

const out_inside = "with --subfolders, OUT can't be inside PHOTOS"

fn not_replaced(path: Str) -> Text {
  "adjust: {path}: it's one of the originals, so it can't be replaced\n"
}

test "no original is replaced, though one of PHOTOS and OUT is inside the other" with scenarios {
  with_mug_and_vase(() => {
    original = each(mug, vase)
    names: List<Text> = ["a.ppm", "b.ppm", "new/a.ppm", "photos/b.ppm"]
    for name in names { write_file("photos/{name}", original) }
    expect run_command("look photos . --subfolders --replace") == CommandResult {
      exit_code: 1,
      stderr: not_replaced("photos/b.ppm") + "adjust: wrote 3 of 4 pictures\n",
    }

    expect run_command("look photos photos/new --subfolders --replace") == refused(out_inside)

    photos = io.Folder.open_to_read("photos")
    expect names.all(name => photos.read_text(name) == original)
  })
}

test "an original isn't replaced though it's below a subfolder that can't be listed"
    with scenarios {
  with_drawings("brighten 25\n", [("locked/new/a", "c"), ("photos/locked/new/a", "#")], () => {
    file_details.chmod("photos/locked", 0x40)  // It can only be passed through.
    expect run_command("look photos . --subfolders --replace") == CommandResult {
      exit_code: 1,
      stderr: "adjust: photos/locked: access is denied\n"
        + not_replaced("photos/locked/new/a.ppm")
        + "adjust: wrote 0 of 1 picture\n",
    }

    expect read_file("photos/locked/new/a.ppm") == drawn("c")
  })
}

test "with subfolders, an OUT below a part of PHOTOS that can't be listed is refused"
    with scenarios {
  with_drawings("brighten 25\n", [("a", "#"), ("b", "#"), ("locked/new/a", "c")], () => {
    file_details.chmod("photos/locked", 0x40)  // It can only be passed through.
    expect run_command("look photos photos/locked/new --subfolders --replace")
      == refused(out_inside)
    expect read_file("photos/locked/new/a.ppm") == drawn("c")
  })
}

test "a second run replaces the first one's pictures, if it doesn't find them" with scenarios {
  with_drawings("brighten 25\n", [("mugs/a", "#")], () => {
    write_file("empty", "")
    out: Path = each("out", ".")
    for (recipe_name, row) in [("look", "B"), ("empty", "#")] {
      expect run_command("{recipe_name} photos {out} --subfolders --replace")
        == CommandResult { stderr: "adjust: wrote 1 of 1 picture\n" }
      expect io.read_text("{out}/mugs/a.ppm") == drawn(row)
    }
  })
}

test "a link to a folder is entered neither in PHOTOS nor in OUT" with scenarios {
  with_drawings("brighten 25\n", [("bowls/a", "#"), ("mugs/a", "#")], () => {
    write_file("elsewhere/mug.ppm", mug)
    io.make_folders("out")
    file_details.make_symlink("../elsewhere", "photos/more")
    file_details.make_symlink("../photos/mugs", "out/mugs")
    expect run_command("look photos out --subfolders") == CommandResult {
      exit_code: 1,
      stderr: "adjust: {io.error("out/mugs/a.ppm", :link).unquoted()}\n"
        + "adjust: wrote 1 of 2 pictures\n",
    }

    expect paths_in("out") == ["bowls", "bowls/a.ppm", "mugs"]
    expect read_file("photos/mugs/a.ppm") == drawn("#")
  })
}

test "a picture whose folder shuts it out is reported by its own path" with scenarios {
  with_drawings("brighten 25\n", [("z", "#")], () => {
    write_file("photos/mugs/a.ppm", each(mug, vase))
    io.make_folders("out/mugs")

    // The names in these folders can be read, but they can't be opened or added to.
    (folder, mode) = each(("photos", 0x100), ("out", 0x100), ("out", 0x140))
    file_details.chmod("./{folder}/mugs", mode)
    expect run_command("look photos out --subfolders") == CommandResult {
      exit_code: 1,
      stderr: "adjust: {folder}/mugs/a.ppm: access is denied\nadjust: wrote 1 of 2 pictures\n",
    }
  })
}

test "workers that share folders never mix up pictures of one name" with scenarios {
  with_mug_and_vase(() => {
    numbers = List.filled_by(30, index => 10 + index)
    for number in numbers {
      level = 4 * number
      write_file(
        "many/{number % 2}/{number}/front.ppm",
        if number % 3 == 0 {
          copy "P3 1 1 255 {level} 0 0".bytes
        } else {
          concat(["P6 1 1 255 ", [u8(level), 0, 0]])
        },
      )
    }

    expect run_command("look many out --subfolders")
      == CommandResult { stderr: "adjust: wrote 30 of 30 pictures\n" }
    for number in numbers {
      picture = ppm.decode(io.read("out/{number % 2}/{number}/front.ppm"))
      expect picture.pixels() == [u8(5 * number), 0, 0]
    }
  })
}

test "whatever fails, a picture in a new folder is whole or missing" with scenarios {
  with_mug_and_vase(() => {
    write_file("one/mugs/blue/a.ppm", each(mug, vase))
    check_all_or_nothing("look one out --subfolders --replace")
  })
}

test "two runs at once can make the same folders" with scenarios {
  with_mug_and_vase(() => {
    write_file("one/mugs/blue/a.ppm", each(mug, vase))
    check_concurrent("look one out --subfolders --replace", "empty one out --subfolders --replace")
  })
}

test "whatever fails, the originals in an OUT that's inside PHOTOS stay" with scenarios {
  with_drawings("brighten 25\n", [("a", "#"), ("mugs/blue/b", "c")], () => {
    option = each("", "--replace")
    simulate(() => {
      if run_command("look photos photos/mugs/blue {option}").exit_code == 0 {
        expect read_file("photos/mugs/blue/a.ppm") == drawn("B")
      }
    })

    expect read_file("photos/a.ppm") == drawn("#")
    expect read_file("photos/mugs/blue/b.ppm") == drawn("c")
  })
}

// No fault gets a run past the refusal, so stet notes that none interrupted a write.
test "whatever fails with subfolders, nothing is saved in an OUT inside PHOTOS" with scenarios {
  with_drawings("brighten 25\n", [("a", "#"), ("mugs/blue/a", "c")], () => {
    before = everything()
    simulate(() => {
      _ = run_command("look photos photos/mugs/blue --subfolders --replace")
    })

    expect everything() == before
  })
}

test "whatever fails, the originals in a PHOTOS that's inside OUT stay" with scenarios {
  with_drawings("brighten 25\n", [("a", "c"), ("photos/a", "#")], () => {
    simulate(() => { _ = run_command("look photos . --subfolders --replace") })
    expect read_file("photos/a.ppm") == drawn("c")
  })
}

fn would_replace(path: Str) -> CommandResult {
  refused("{path} would be replaced; check that it isn't an original, then add --replace")
}

test "swapping PHOTOS and OUT stops the run" with scenarios {
  with_drawings("brighten 25\n", [("front", "a#"), ("side", "b#")], () => {
    out = each("out", "photos/out")
    write_file("{out}/other.ppm", drawn(".#"))
    expect run_command("look photos {out}") == CommandResult {
      stdout: eased("front.ppm", 58, 1) + eased("side.ppm", 73, 1),
      stderr: "adjust: wrote 2 of 2 pictures\n",
    }

    expect run_command("look {out} photos") == would_replace("photos/front.ppm")
    expect read_file("photos/front.ppm") == drawn("a#")
    expect read_file("photos/side.ppm") == drawn("b#")
    expect read_file("photos/other.ppm") is none
  })
}

test "an OUT that's another folder of originals stops the run" with scenarios {
  with_drawings("brighten 25\n", [("back", "b#"), ("front", "a#"), ("mugs/front", ".#")], () => {
    expect run_command("look photos photos/mugs") == would_replace("photos/mugs/front.ppm")
    expect read_file("photos/mugs/front.ppm") == drawn(".#")
    expect read_file("photos/mugs/back.ppm") is none
  })
}

// These are few, so that drawn pictures often share a path, and one folder often holds another.
table Place | path: Path {
  top       | "shop"
  mugs      | "shop/mugs"
  nested    | "shop/mugs/mugs"
  hidden    | "shop/.old"
  elsewhere | "out"
}

type Shot = back | front

test "whichever folders are named, every picture that was there is kept" (
  pictures: List<(Place, Shot)>,
  photos: Place,
  out: Place,
  subfolders: Bool,
) with scenarios {
  with_mug_and_vase(() => {
    write_file("{photos.path}/front.ppm", vase)
    for (place, shot) in pictures { write_file("{place.path}/{shot.name}.ppm", mug) }

    before = everything()
    option = if subfolders { "--subfolders" } else { "" }
    result = run_command("look {photos.path} {out.path} {option}")
    if result.exit_code == 2 {
      expect everything() == before
    } else {
      expect result.exit_code == 0 and everything() != before
      expect before.all(entry => everything().has(entry))
    }
  })
}

test "whatever fails, a picture that was in OUT is kept" with scenarios {
  with_earlier_result(() => {
    option = each("", "--subfolders")
    simulate(() => { _ = run_command("look one out {option}") })
    expect read_file("out/mug.ppm") == "from an earlier run"
  })
}

test "a second run needs --replace, and then goes as the first did" with scenarios {
  with_drawings("brighten 25\n", [("front", "a#"), ("side", "b#")], () => {
    out = each("out", "photos/out")
    first = run_command("look photos {out}")
    after_first = everything()
    write_file("{out}/side.ppm", "from an earlier run")
    expect run_command("look photos {out}") == would_replace("{out}/front.ppm")
    expect run_command("look photos {out} --replace") == first
    expect everything() == after_first
  })
}

test "the file that's named is the first in the list's order, even for a damaged picture"
    with scenarios {
  with_drawings("brighten 25\n", [("a", "#"), ("mugs", "#"), ("mugs/a", "#")], () => {
    write_file("photos/mugs-old/a.ppm", "damaged")
    for name in ["mugs/a", "mugs", "mugs-old/a"] {
      write_file("out/{name}.ppm", "")
      expect run_command("look photos out --subfolders") == would_replace("out/{name}.ppm")
    }
  })
}

test "only a file at a picture's path stops the run" with scenarios {
  with_drawings("brighten 25\n", [("a", "#"), ("b", "#"), ("c", "#"), ("locked/a", "#")], () => {
    file_details.chmod("photos/locked", 0)
    write_file("out/a.ppm/keep", "")
    write_file("out/locked", "")
    file_details.make_symlink("locked", "out/b.ppm")
    expect run_command("look photos out --subfolders {each("", "--replace")}") == CommandResult {
      exit_code: 1,
      stderr: "adjust: {io.error("out/a.ppm", :is_folder).unquoted()}\n"
        + "adjust: {io.error("out/b.ppm", :link).unquoted()}\n"
        + "adjust: photos/locked: access is denied\nadjust: wrote 1 of 3 pictures\n",
    }
  })
}

test "the help has --replace" with scenarios {
  with_mug_and_vase(() => { expect run_command("--help").stdout.contains("--replace ") })
}

// A picture of one level, which takes several reads.
fn plain_picture(is_text: Bool, comment: Str, level: u8) -> List<u8> {
  if is_text {
    concat(["P3 {comment}100 10 255\n", "{level} {level} {level}\n".repeat(1000)])
  } else {
    concat(["P6 {comment}100 40 255\n", List.filled(12_000, level)])
  }
}

// Like `cp`, this empties the file and then fills it.
fn copy_over(path: Path, contents: [u8]) {
  file = io.open_to_write(path)
  file.resize(0)
  file.add(contents)
}

test "whenever a picture is retouched, what's saved is one whole version" with scenarios {
  set_time_limit(120s)
  with_mug_and_vase(() => {
    (recipe_text, is_text) = each(("", true), ("", false), ("backdrop 235", false))
    comment = each("", "# retouched\n", "# retouched, twice over\n")
    write_file("look", "brighten 25\n{recipe_text}")
    write_file("one/a.ppm", plain_picture(is_text, "# retouched\n", 100))

    operation = each(1..=most_operations)
    (result, copied) = sim.pause_at_file_operation(
      operation,
      1m,
      () => run_command("look one out"),
      _ => copy_over("one/a.ppm", plain_picture(is_text, comment, 150)),
    )

    if operation == most_operations { expect copied is none }  // So none was left out.
    expect result.exit_code == 0
    expect read_file_bytes("out/a.ppm") == plain_picture(is_text, comment, 188)
      or read_file_bytes("out/a.ppm") == plain_picture(is_text, "# retouched\n", 125)
  })
}

test "a retouch that starts once a picture is open, and takes a while, is waited for"
    with Fs, Disk, FileInfo, FileControl = system.FakeDisk.new() {
  Fs.files["in/a.ppm"] = plain_picture(false, "", 100)
  (before, retouched) = (io.open("in/a.ppm").stat(), plain_picture(false, "", 150))
  batch = Batch {
    recipe: recipe.parse("brighten 25\n{each("", "backdrop 235")}"),
    allowance: 0,
    photos: io.Folder.open_to_read("in"),
    out: io.Folder.open_or_create("out"),
    subfolders: false,
    found: Found { names: ["a.ppm"] },
  }

  (file, writes) = (io.open_to_write("in/a.ppm"), each(2, 25))
  _ = tasks.sleep(1s)
  file.write_at(0, retouched[..retouched.size / writes])
  Disk.stat_file.answer_next(:ok(before))
  (outcomes, _) = tasks.all(
    () => batch.adjust_all(),
    () => {
      for done in 2..=writes {
        _ = tasks.sleep(200ms)
        file.write_at(0, retouched[..retouched.size * done / writes])
      }
    },
  )

  expect outcomes is [:written(none, _)]
  expect io.read("out/a.ppm") == plain_picture(false, "", 188)
}

test "with subfolders, an OUT inside PHOTOS is refused" with scenarios {
  with_drawings("brighten 25\n", [("back", "b#"), ("front", "a#"), ("mugs/front", ".#")], () => {
    before = everything()
    expect run_command("look photos photos/new --subfolders {each("", "--replace")}")
      == refused(out_inside)
    expect everything() == before
    expect run_command("look photos photos-new --subfolders") == CommandResult {
      stdout: eased("back.ppm", 73, 1) + eased("front.ppm", 58, 1) + eased("mugs/front.ppm", 24, 1),
      stderr: "adjust: wrote 3 of 3 pictures\n",
    }
  })
}

// The ways to name a folder that's there, and one that's missing.
table Route | start: Str | end: Str {
  direct    | ""         | ""
  dotted    | "in/../"   | "/."
  linked    | "here/"    | ""
  missing   | ""         | "/new/spring"
  both      | "here/"    | "/.new"
}

test "with subfolders, a run is refused just if its results would be among its originals"
    with scenarios {
  set_time_limit(120s)
  (photos, out, route) = (each(Place.top, :mugs), each(Place.all), each(Route.all))
  with_mug_and_vase(() => {
    for place in Place.all { write_file("{place.path}/front.ppm", mug) }
    file_details.make_symlink(".", "here")

    before = everything()
    command = "look {photos.path} {route.start}{out.path}{route.end} --subfolders"
    result = run_command("{command} {each("", "--replace")}")
    if photos == out and route is :direct | :dotted | :linked {
      expect result == refused("PHOTOS and OUT are one folder, so the originals would be lost")
    } else {
      is_inside = "{out.path}/".starts_with("{photos.path}/")
      expect (result == refused(out_inside)) == is_inside
    }

    expect (everything() == before) == (result.exit_code == 2)
  })
}

test "a misspelled first word is blamed, and not the number after it" with scenarios {
  with_drawings("brighten 25\nbackdorp 235\n", [("front", "a#")], () => {
    words = "brighten, darken, warm, cool, contrast, soften, mute or backdrop"
    expect run_command("look photos out")
      == refused("look, line 2: the first word has to be {words}")
    expect not io.exists("out")
  })
}

// Ten folders of 99 letters. That's past the 1,000 bytes at which a log cuts a text off.
fn deep() -> Text { List.filled(10, "d".repeat(99)).join("/") }

test "a failure at a long path says which picture failed" with scenarios {
  with_drawings(
    "brighten 25\n",
    [("{deep()}/blue/front", "#"), ("{deep()}/red/front", "#")],
    () => {
      write_file("out/{deep()}/red", "a note\n")
      expect run_command("look photos out --subfolders") == CommandResult {
        exit_code: 1,
        stderr: "adjust: out/{deep()}/red/front.ppm: it isn't a folder\n"
          + "adjust: wrote 1 of 2 pictures\n",
      }
    },
  )
}

// The folder that has the trouble, which is also the one that's named in the message.
table Trouble    | folder: Str {
  damaged        | "photos"
  all_backdrop   | "photos"
  unreadable     | "photos"
  is_link        | "photos"
  folder_in_way  | "out"
  link_in_way    | "out"
  file_for_shelf | "out"
  link_for_shelf | "out"
  shut_shelf     | "out"
}

test "whatever the trouble and however long the path, a failure names its picture in full"
    with scenarios {
  set_time_limit(120s)
  (trouble, shelf) = (each(Trouble.all), each("mugs", deep(), "{deep()}/{deep()}/{deep()}"))
  picture = "{shelf}/red/a.ppm"
  with_mug_and_vase(() => {
    write_file("photos/{picture}", each(mug, vase))
    (photos, out) = (io.Folder.open_to_edit("photos"), io.Folder.open_or_create("out"))
    out.make_folders(shelf)
    match trouble {
      :damaged => photos.save(picture, "P6")
      :all_backdrop => {
        write_file("look", "backdrop 1")
        photos.save(picture, vase)
      }
      :unreadable => file_details.chmod(system.any_path("photos/{picture}"), 0)
      :is_link => {
        photos.remove(picture)
        file_details.make_symlink("b.ppm", system.any_path("photos/{picture}"))
      }
      :folder_in_way => out.make_folders(picture)
      :link_in_way => {
        out.make_folders("{shelf}/red")
        file_details.make_symlink("b.ppm", system.any_path("out/{picture}"))
      }
      :file_for_shelf => out.save("{shelf}/red", "a note")
      :link_for_shelf => file_details.make_symlink(".", system.any_path("out/{shelf}/red"))
      :shut_shelf => file_details.chmod(system.any_path("out/{shelf}"), 0x140)
    }

    result = run_command("look photos out --subfolders {each("", "--replace")}")
    expect result.exit_code == 1
    expect result.stderr.starts_with("adjust: {trouble.folder}/{picture}: ")
  })
}

test "whenever a folder on the way is swapped for a link, a failure names its picture"
    with scenarios {
  set_time_limit(120s)
  with_mug_and_vase(() => {
    write_file("photos/mugs/red/a.ppm", each(mug, vase))
    io.make_folders("out/mugs/red")
    (folder, operation) = (each("photos", "out"), each(1..=most_operations))
    (result, swapped) = sim.pause_at_file_operation(
      operation,
      1m,
      () => run_command("look photos out --subfolders"),
      _ => {
        io.rename("./{folder}/mugs", "moved")
        file_details.make_symlink("../moved", "./{folder}/mugs")
      },
    )

    if operation == most_operations { expect swapped is none }  // So none was left out.
    if result.stderr.ends_with("wrote 0 of 1 picture\n") {
      expect result.stderr.starts_with("adjust: {folder}/mugs/red/a.ppm: ")
    }
  })
}

test "refusals and unlisted subfolders have their whole paths" with scenarios {
  with_drawings("brighten 25\n", [("{deep()}/locked/a", "#")], () => {
    expect run_command("{deep()} photos out") == refused("{deep()}: no such file or folder")
    expect run_command("look {deep()} out") == refused("{deep()}: no such file or folder")

    write_file("in/mug.ppm", mug)
    write_file("{deep()}/note", "")
    expect run_command("look in {deep()}/note") == refused("{deep()}/note: it isn't a folder")

    file_details.chmod(system.any_path("photos/{deep()}/locked"), 0)
    expect run_command("look photos out --subfolders").stderr
      == "adjust: photos/{deep()}/locked: access is denied\nadjust: wrote 0 of 0 pictures\n"
  })
}
