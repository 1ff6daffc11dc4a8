// Brightening is reduced just where it would burn more than is allowed, and those pictures are
// listed.
import server/scenarios { CommandResult, read_file, run_command, write_file }
import ./helpers { eased, with_drawings, with_mug_and_vase }

const plate = "P3\n4 1\n255\n100 100 100\n220 220 220\n240 240 240\n255 255 255\n"

test "just the pictures that were eased are listed, in order of name" with scenarios {
  with_mug_and_vase(() => {
    write_file("in/plate.ppm", plate)
    write_file("in/a\nspoon.ppm", "P3 1 1 255 254 254 254")
    expect run_command("look in out") == CommandResult {
      stdout: eased("a\u{fffd}spoon.ppm", 0, 1) + eased("plate.ppm", 24, 2),
      stderr: "adjust: wrote 4 of 4 pictures\n",
    }

    expect read_file("out/plate.ppm")
      == "P3\n4 1\n255\n106 106 106\n233 233 233\n254 254 254\n255 255 255\n"
    expect read_file("out/mug.ppm") == "P3\n2 1\n255\n125 125 125\n250 125 0\n"
  })
}

test "the owner sets the allowance" with scenarios {
  with_mug_and_vase(() => {
    write_file("in/plate.ppm", plate)
    expect run_command("look in out --allow-white 49.9").stdout == eased("plate.ppm", 62, 2, 1)
    expect run_command("look in out --allow-white 50 --replace")
      == CommandResult { stderr: "adjust: wrote 3 of 3 pictures\n" }
    expect run_command("look in again --allow-white={each("100.1", "-1", "few")}").exit_code == 2
  })
}

test "the allowance is exact to four places" with scenarios {
  with_drawings("brighten 25\n", [], () => {
    write_file("nothing", "# nothing yet\n\n")
    write_file("photos/plate.ppm", plate)
    expect run_command("nothing photos out")
      == CommandResult { stderr: "adjust: wrote 1 of 1 picture\n" }
    expect read_file("out/plate.ppm") == plate
    expect run_command("look out again --allow-white 49.9999") == CommandResult {
      stdout: eased("plate.ppm", 62, 2, 1),
      stderr: "adjust: wrote 1 of 1 picture\n",
    }

    expect read_file("again/plate.ppm")
      == "P3\n4 1\n255\n116 116 116\n254 254 254\n255 255 255\n255 255 255\n"
  })
}

test "by default, one pixel in 200 may burn" with scenarios {
  with_drawings("brighten 25\n", [("wide", ".".repeat(1000))], () => {
    write_file("photos/fine.ppm", "P3 200 1 255" + " 250".repeat(3) + " 9".repeat(597))
    write_file("photos/over.ppm", "P3 199 1 255" + " 250".repeat(3) + " 9".repeat(594))
    expect run_command("look photos out") == CommandResult {
      stdout: eased("over.ppm", 7, 1) + eased("wide.ppm", 24, 1000, 5),
      stderr: "adjust: wrote 3 of 3 pictures\n",
    }
  })
}
