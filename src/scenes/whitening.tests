// A backdrop line whitens the backdrop, and leaves the steps and the allowance to the product.
import server/scenarios { CommandResult, read_file, read_file_bytes, run_command, write_file }
import ./helpers { as_binary, drawn, eased, with_drawings }

test "the backdrop turns white, and the allowance is a share of the product" with scenarios {
  box = "..... .###. .###. .###. ....."
  dish = "..... .aab. .bbb. .ccc. ....."
  with_drawings("backdrop 235\nbrighten 25\n", [("box", box), ("plate", dish)], () => {
    expect run_command("look photos out --allow-white 25") == CommandResult {
      stdout: eased("plate.ppm", 73, 6, 2),
      stderr: "adjust: wrote 2 of 2 pictures\n",
    }

    expect read_file("out/box.ppm") == drawn("WWWWW WBBBW WBBBW WBBBW WWWWW")
  })
}

test "a recipe with no steps still whitens the backdrop, and only that" with scenarios {
  with_drawings("backdrop 235\n", [("mug", "..... .###. .#.#. .###. .....")], () => {
    expect run_command("look photos out")
      == CommandResult { stderr: "adjust: wrote 1 of 1 picture\n" }
    expect read_file("out/mug.ppm") == drawn("WWWWW W###W W#.#W W###W WWWWW")

    write_file("probe", "brighten 25\n")
    expect run_command("probe out again")
      == CommandResult { stdout: eased("mug.ppm", 24, 1), stderr: "adjust: wrote 1 of 1 picture\n" }
  })
}

const shiny_products: [(Str, Str)] = [
  ("glint", ".##.. #g#.. ###.. ....."),
  ("levels", "#l#y# #l#.# #####"),
  ("pocket", "##### #...# #.#.# #.### #...# ###.#"),
]

test "highlights that the product encloses are protected" with scenarios {
  with_drawings("brighten 25\nBACKDROP 235  # paper\n", shiny_products, () => {
    expect run_command("look photos out") == CommandResult {
      stdout: eased("glint.ppm", 7, 1) + eased("levels.ppm", 24, 2),
      stderr: "adjust: wrote 3 of 3 pictures\n",
    }
  })
}

test "with everywhere, enclosed highlights are backdrop if they're light" with scenarios {
  with_drawings("backdrop 235 everywhere\nbrighten 25\n", shiny_products, () => {
    expect run_command("look photos out") == CommandResult {
      stdout: eased("levels.ppm", 35, 1),
      stderr: "adjust: wrote 3 of 3 pictures\n",
    }
  })
}

test "binary and text pictures get the same pixels" with scenarios {
  with_drawings("backdrop 235{each("", " everywhere")}\nbrighten 25", shiny_products, () => {
    for (name, drawing) in shiny_products {
      write_file("binary/{name}.ppm", as_binary(drawn(drawing)))
    }

    expect run_command("look photos out") == run_command("look binary again")
    for (name, _) in shiny_products {
      expect read_file_bytes("again/{name}.ppm") == as_binary(read_file("out/{name}.ppm") else "")
    }
  })
}

test "a picture that's all backdrop fails, and leaves its earlier version" with scenarios {
  pictures: List<(Str, Str)> = [("blank", ".. .."), ("box", ".#.")]
  with_drawings("backdrop 235\nbrighten 25\n", pictures, () => {
    write_file("out/blank.ppm", "from an earlier run")
    expect run_command("look photos out --replace") == CommandResult {
      exit_code: 1,
      stderr: "adjust: photos/blank.ppm: the whole picture is backdrop\n"
        + "adjust: wrote 1 of 2 pictures\n",
    }

    expect read_file("out/blank.ppm") == "from an earlier run"
    expect read_file("out/box.ppm") == drawn("WBW")
  })
}

test "a picture that's nearly all backdrop is named, and written as usual" with scenarios {
  with_drawings("backdrop 120\nbrighten 100\nbrighten 25\n", [], () => {
    write_file("photos/cup.ppm", "P6\n4 3\n255\n" + "z".repeat(15) + "nnnAAA" + "z".repeat(15))
    write_file("photos/full.ppm", "P6\n2 1\n255\npppAAA")
    write_file("photos/ring.ppm", "P6\n5 4\n255\n" + "z".repeat(21) + "AAA" + "z".repeat(36))
    expect run_command("look photos out") == CommandResult {
      stdout: eased("cup.ppm", 89, 1) + eased("full.ppm", 87, 1),
      stderr: "adjust: photos/full.ppm: no backdrop found\n"
        + "adjust: photos/ring.ppm: backdrop is 95% of the picture\n"
        + "adjust: wrote 3 of 3 pictures\n",
    }

    expect read_file_bytes("out/ring.ppm")
      == concat(["P6\n5 4\n255\n", [255; 21], [163; 3], [255; 36]])
  })
}

test "pictures to look at are named in order among the failures" with scenarios {
  bead = ".".repeat(39) + "#"
  pictures: List<(Str, Str)> = [("bead", bead), ("blank", ".. .."), ("shirt", "c# ac")]
  with_drawings("backdrop 235\nbrighten 25\n", pictures, () => {
    write_file("photos/torn.ppm", "P6 2 2 255 abc")
    expect run_command("look photos out") == CommandResult {
      exit_code: 1,
      stdout: eased("shirt.ppm", 58, 1),
      stderr: "adjust: photos/bead.ppm: backdrop is 97% of the picture\n"
        + "adjust: photos/blank.ppm: the whole picture is backdrop\n"
        + "adjust: photos/shirt.ppm: no backdrop found\n"
        + "adjust: photos/torn.ppm: it ends before its last pixel\n"
        + "adjust: wrote 2 of 4 pictures\n",
    }

    expect read_file("out/blank.ppm") is none and read_file("out/shirt.ppm") is not none
  })
}
