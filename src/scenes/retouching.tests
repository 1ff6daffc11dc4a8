// A picture that's rewritten during a run is saved as one whole version.
import io
import sim
import server/scenarios { read_file_bytes, run_command, write_file }
import ./helpers { most_operations, plain_picture, with_mug_and_vase }

// Like `cp`, this empties the file and then fills it.
fn copy_over(path: Path, contents: [u8]) {
  file = io.open_to_write(path)
  file.resize(0)
  file.add(contents)
}

test "whenever a picture is retouched, what's saved is one whole version" with scenarios {
  set_time_limit(120s)
  with_mug_and_vase(() => {
    (recipe_text, is_text) = each(("", true), ("", false), ("backdrop 235", false))
    comment = each("", "# retouched\n", "# retouched, twice over\n")
    write_file("look", "brighten 25\n{recipe_text}")
    write_file("one/a.ppm", plain_picture(is_text, "# retouched\n", 100))

    operation = each(1..=most_operations)
    (result, copied) = sim.pause_at_file_operation(
      operation,
      1m,
      () => run_command("look one out"),
      _ => copy_over("one/a.ppm", plain_picture(is_text, comment, 150)),
    )

    if operation == most_operations { expect copied is none }  // So none was left out.
    expect result.exit_code == 0
    expect read_file_bytes("out/a.ppm") == plain_picture(is_text, comment, 188)
      or read_file_bytes("out/a.ppm") == plain_picture(is_text, "# retouched\n", 125)
  })
}
