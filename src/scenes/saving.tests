// A picture is never half written, whatever fails and whatever else is running.
import server/scenarios { check_all_or_nothing, check_concurrent, write_file }
import ./helpers { mug, vase, with_earlier_result, with_mug_and_vase }

test "whatever fails, a picture is the old one or the new one" with scenarios {
  with_earlier_result(() => check_all_or_nothing("look one out --replace"))
}

test "whatever fails with a backdrop line, a picture is the old one or the new one" with scenarios {
  with_earlier_result(() => {
    write_file("look", "backdrop 245\nbrighten 25")
    check_all_or_nothing("look one out --replace")
  })
}

// A picture of several pieces is drafted at full strength, and its last pixels turn that down.
test "whatever fails, a draft that burns too much is never seen" with scenarios {
  set_time_limit(120s)
  with_mug_and_vase(() => {
    (paper, glare) = (List.filled(3 * 88_000, u8(255)), List.filled(3 * 1000, u8(240)))
    write_file("one/mug.ppm", concat(["P6 1000 89 255 ", paper, glare]))
    write_file("out/mug.ppm", "from an earlier run")
    check_all_or_nothing("look one out --replace")
  })
}

test "whatever fails, a picture in a new folder is whole or missing" with scenarios {
  with_mug_and_vase(() => {
    write_file("one/mugs/blue/a.ppm", each(mug, vase))
    check_all_or_nothing("look one out --subfolders --replace")
  })
}

test "two runs at once leave one run's picture" with scenarios {
  with_earlier_result(() => check_concurrent("look one out --replace", "empty one out --replace"))
}

test "two runs at once can make the same folders" with scenarios {
  with_mug_and_vase(() => {
    write_file("one/mugs/blue/a.ppm", each(mug, vase))
    check_concurrent("look one out --subfolders --replace", "empty one out --subfolders --replace")
  })
}
