import random
import system { FakeDisk }
import tasks
import ./samples { FewSteps }

with Fs, Disk, FileInfo, FileControl = FakeDisk.new()

const look: List<Step> = [:tone(:brighten, 30), :tone(:warm, 20), :mute(25), :tone(:contrast, 10)]

// The pixels get lighter toward the end, so that a draft is well under way before any burns.
fn picture(comment: Str, pixel_count: Size, lightest: Int) -> List<u8> {
  var rng = random.new(1)
  levels = List.filled_by(3 * pixel_count, at => {
    u8(min(lightest * at / (3 * pixel_count) + rng.below(20), 255))
  })

  concat(["P6 #{comment}\n{pixel_count} 1 255\n", levels])
}

fn open_as_original(file: [u8], piece_bytes: Size) -> Original? {
  Fs.files["in/a.ppm"] = file
  Original.open(io.Folder.open_to_read("in"), "a.ppm", piece_bytes)
}

fn save_adjusted(original: Original, recipe: [Step]) -> Easing? {
  original.adjust(recipe, 2, io.Folder.open_or_create("out"), "a.ppm").easing
}

fn expect_whole_answer(recipe: [Step], file: [u8], piece_bytes: Size) {
  var whole = ppm.decode(file)
  easing = highlights.adjust(recipe, 2, edit whole.pixels())

  original = open_as_original(file, piece_bytes) else panic("it wasn't read in pieces")
  expect save_adjusted(original, recipe) == easing
  expect io.read("out/a.ppm") == whole.encode()
  expect io.list_names("out") == ["a.ppm"]
}

test "wherever a piece ends in a pixel, the picture is the one that reading it whole gives" {
  file = picture(each("", "x", "xx"), 40, each(100, 255))
  expect_whole_answer(each(look, []), file, each(16, 17, 18, 133, 134, 135, 136, 4096))
}

test "any recipe and size gives the same picture in pieces as whole" (
  recipe: FewSteps,
  size: u8,
  lightest: u8,
  piece: u8,
) {
  expect_whole_answer(recipe, picture("", 1 + Int(size), lightest), 100 + Int(piece))
}

test "text, damage and a header that's longer than a piece are left to be read whole" {
  file = each("", "P3 1 1 255 1 2", "P6 1 1 255 ab", "P6 1 1 255 abcd", "P6 #comment\n1 1 255 abc")
  expect open_as_original(file, 16) is none
}

test "a picture that changes after it's opened isn't saved" {
  file = picture("", 40, each(100, 255))
  original = open_as_original(file, 32) else panic("it wasn't read in pieces")
  io.open_to_write("in/a.ppm").resize(file.size + each(-50, -1, 3))
  expect save_adjusted(original, look) fails io.Error { reason: :changed, .. }
  expect io.list_names("out").is_empty()
}

test "a picture that's rewritten with as many bytes isn't saved" {
  file = picture("", 40, each(100, 255))
  original = open_as_original(file, each(32, 4096)) else panic("it wasn't read in pieces")
  _ = tasks.sleep(1s)
  io.open_to_write("in/a.ppm").write_at(file.size - 3, [250, 250, 250])
  expect save_adjusted(original, look) fails io.Error { reason: :changed, .. }
  expect io.list_names("out").is_empty()
}

// A sparse file can be this large on some disks.
test "a file that's longer than any list is left to be read whole" {
  Fs.files["in/a.ppm"] = "P6 1 1 255 abc"
  var stat = io.open("in/a.ppm").stat()
  stat.size = 100 << 50
  folder = io.Folder.open_to_read("in")
  Disk.stat_file.answer_next(:ok(stat))
  expect Original.open(folder, "a.ppm") is none
}

// From one read on, the file has other bytes, but the same size and modification time. That's how
// a write through a mapping looks, or one within a tick of the disk's clock.
type QuietRewrite { later: List<u8>, reads_left: Int, last_read: List<u8> }

QuietRewrite is Disk {
  forward open, open_like, open_to_change, open_above, save_target, draft, draft_in_turn
  forward draft_like, create_to_replace, publish, copy_range, read_at, write_at, sync
  forward sync_yielding, resize, reserve, truncate_and_reopen, size, stat_file, lock, is_locked
  forward sync_parent, unlink, keep_open, free_space, close, real_path

  fn read_at_yielding(
    edit self,
    f: system.OpenFile,
    at: Int,
    edit into: [u8],
  ) -> Disk.read_at_yielding {
    :ok(count) = Disk.read_at(f, at, edit into) else panic("the fake disk doesn't fail")
    if @reads_left <= 0 { into[..count].copy_from(@later[at..at + count]) }
    @reads_left -= 1
    @last_read[at..at + count].copy_from(into[..count])
    :ok(count)
  }
}

test "a picture that's quietly rewritten after its survey isn't saved" {
  (dark, light) = (picture("", 40, 100), picture("", 40, 255))
  original = open_as_original(dark, 4096) else panic("it wasn't read in pieces")
  with Disk = QuietRewrite { later: light, reads_left: 1, last_read: dark } {
    expect save_adjusted(original, look) fails io.Error { reason: :changed, .. }
  }

  expect io.list_names("out").is_empty()
}

test "however it's quietly rewritten, a saved picture is right for the pixels it was made of" {
  (earlier, later) = (picture("", 40, each(100, 230, 255)), picture("", 40, each(100, 230, 255)))
  original = open_as_original(earlier, each(50, 4096)) else panic("it wasn't read in pieces")
  reads_before = each(0..=6)
  var rewrite = QuietRewrite { later, reads_left: reads_before, last_read: earlier }
  easing = with Disk = edit rewrite { save_adjusted(original, look) } catch error {
    expect error.reason is :changed and io.list_names("out").is_empty()
    expect rewrite.last_read != earlier and reads_before > 0
    return
  }

  var whole = ppm.decode(rewrite.last_read)
  expect easing == highlights.adjust(look, 2, edit whole.pixels())
  expect io.read("out/a.ppm") == whole.encode()
}
