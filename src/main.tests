// These tests run the real main, from start to end. Those of each rule are in scenes/.
import server/scenarios { CommandResult, read_file, run_command, write_file }
import ./scenes/helpers {
  eased, mug, refused, vase, with_drawings, with_mug_and_vase, would_replace,
}

test "every picture is adjusted, and the originals stay" with scenarios {
  with_mug_and_vase(() => {
    expect run_command("look in out") == CommandResult { stderr: "adjust: wrote 2 of 2 pictures\n" }
    expect read_file("out/mug.ppm") == "P3\n2 1\n255\n125 125 125\n250 125 0\n"
    expect read_file("out/vase.PPM") == "P6\n2 1\n255\n22?KXd"
    expect read_file("out/prices.txt") is none
    expect read_file("in/mug.ppm") == mug and read_file("in/vase.PPM") == vase
  })
}

const demo = embed "../demo/"

test "the examples in README.md run as shown" with scenarios {
  scenarios.run(main, autostart: false, () => {
    for (name, contents) in demo { write_file("demo/{name}", contents) }
    line = "plate.ppm: brightening reduced to 62% (burned pixels: 3 at 100%, 0 allowed)\n"
    first = CommandResult { stdout: line, stderr: "adjust: wrote 2 of 2 pictures\n" }
    command = "demo/spring.recipe demo/photos tmp/spring"
    expect run_command(command) == first
    expect run_command(command) == would_replace("tmp/spring/mug.ppm")
    expect run_command("{command} --replace") == first
    expect run_command("demo/spring.recipe demo tmp/all --subfolders")
      == CommandResult { ..first, stdout: "photos/{line}" }
    expect read_file("tmp/all/photos/mug.ppm") is not none
  })
}

test "a recipe may have every step, however it's spelled" with scenarios {
  recipe_text = "# Spring\r\ndarken 10\r\nBrighten 30%\r\nWARM 20  # a little\r\n\r\n"
    + "contrast 30\r\nmute 25%\r\ncool 5\r\nsoften 10\r\nbrighten 10\r\n"
  with_drawings(recipe_text, [], () => {
    write_file(
      "photos/plate.ppm",
      "P3\n4 1\n255\n228 226 222\n200 205 215\n50 70 130\n255 255 255\n",
    )
    write_file("photos/red.ppm", "P3\n2 1\n255\n250 40 30\n255 255 255\n")
    expect run_command("look photos out") == CommandResult {
      stdout: eased("plate.ppm", 37, 2),
      stderr: "adjust: wrote 2 of 2 pictures\n",
    }

    expect read_file("out/plate.ppm")
      == "P3\n4 1\n255\n255 255 254\n233 235 245\n56 71 123\n255 255 255\n"
    expect read_file("out/red.ppm") == "P3\n2 1\n255\n235 65 54\n255 255 255\n"
  })
}

test "an empty recipe changes nothing" with scenarios {
  with_mug_and_vase(() => {
    expect run_command("empty in out").exit_code == 0
    expect read_file("out/mug.ppm") == mug and read_file("out/vase.PPM") == vase
  })
}

test "a header may be of any length" with scenarios {
  with_mug_and_vase(() => {
    header = "P6 #{"long ".repeat(1000)}\n2 1 255\n"
    write_file("in/wordy.ppm", header + "((2<FP")
    expect run_command("look in out") == CommandResult { stderr: "adjust: wrote 3 of 3 pictures\n" }
    expect read_file("out/wordy.ppm") == header + "22?KXd"
  })
}

test "the counts in the last line are written alike" with scenarios {
  set_time_limit(120s)
  with_mug_and_vase(() => {
    for number in 0..1000 { write_file("many/{number}.ppm", "P6 1 1 255 abc") }
    expect run_command("empty many out").stderr == "adjust: wrote 1,000 of 1,000 pictures\n"
  })
}

test "the help has --replace" with scenarios {
  with_mug_and_vase(() => { expect run_command("--help").stdout.contains("--replace ") })
}

test "a run that can't start says why, and writes nothing" with scenarios {
  with_mug_and_vase(() => {
    write_file("typo", "warm 5\nmute lots")
    write_file("jpegs/mug.jpg", "")
    write_file("utf16", [0xff, 0xfe])
    expect run_command("utf16 in out") == refused("utf16: it isn't UTF-8 text")
    expect run_command("jpegs in out") == refused("jpegs: it's a folder")
    expect run_command("typo in out")
      == refused("typo, line 2: the amount has to be a whole number from 0 to 100")
    expect run_command("lost in out") == refused("lost: no such file or folder")
    expect run_command("look lost out") == refused("lost: no such file or folder")
    expect run_command("look jpegs out") == refused("jpegs has no .ppm pictures")
    expect run_command("look in").exit_code == 2
    expect read_file("out/mug.ppm") is none
  })
}

test "a misspelled first word is blamed, and not the number after it" with scenarios {
  with_drawings("brighten 25\nbackdorp 235\n", [("front", "a#")], () => {
    words = "brighten, darken, warm, cool, contrast, soften, mute or backdrop"
    expect run_command("look photos out")
      == refused("look, line 2: the first word has to be {words}")
    expect not io.exists("out")
  })
}

test "a second backdrop line stops the run" with scenarios {
  with_drawings("backdrop 235\nbrighten 25\nbackdrop 240\n", [("box", ".#.")], () => {
    expect run_command("look photos out")
      == refused("look, line 3: a recipe can have only one backdrop line")
    expect read_file("out/box.ppm") is none
  })
}
