// However the pictures are shared among the workers, each is done once, and none is mixed up.
import io
import server/scenarios { CommandResult, read_file_bytes, run_command, write_file }
import ../ppm
import ./helpers { eased, with_mug_and_vase }

test "with more pictures than workers, each is adjusted and listed once" with scenarios {
  with_mug_and_vase(() => {
    var list = ""
    for number in 10..40 {
      level: u8 = if number % 3 == 0 { 240 } else { u8(4 * number) }
      write_file("many/{number}.ppm", concat(["P6 1 1 255 ", [level; 3]]))
      if level == 240 { list.add(eased("{number}.ppm", 24, 1)) }
    }

    expect run_command("look many out")
      == CommandResult { stdout: list, stderr: "adjust: wrote 30 of 30 pictures\n" }
    for number in 10..40 {
      level: u8 = if number % 3 == 0 { 254 } else { u8(5 * number) }
      expect read_file_bytes("out/{number}.ppm") == concat(["P6 1 1 255 ", [level; 3]])
    }
  })
}

test "workers that share folders never mix up pictures of one name" with scenarios {
  with_mug_and_vase(() => {
    numbers = List.filled_by(30, index => 10 + index)
    for number in numbers {
      level = 4 * number
      write_file(
        "many/{number % 2}/{number}/front.ppm",
        if number % 3 == 0 {
          copy "P3 1 1 255 {level} 0 0".bytes
        } else {
          concat(["P6 1 1 255 ", [u8(level), 0, 0]])
        },
      )
    }

    expect run_command("look many out --subfolders")
      == CommandResult { stderr: "adjust: wrote 30 of 30 pictures\n" }
    for number in numbers {
      picture = ppm.decode(io.read("out/{number % 2}/{number}/front.ppm"))
      expect picture.pixels() == [u8(5 * number), 0, 0]
    }
  })
}
