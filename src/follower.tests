import system { FakeDisk }

with Fs, Disk, FileInfo, FileControl = FakeDisk.new()

fn Follower.after_saving(edit self, text: Str) -> Growth {
  io.save("log", text)
  @poll()
}

fn bytes_of(text: Str) -> List<u8> { copy text.bytes }

test "half a line waits for the rest" {
  var follower = Follower.new("log")
  expect follower.after_saving("1\n2") == Growth { lines: bytes_of("1\n") }
  expect follower.after_saving("1\n25") == Growth { lines: [] }
  expect follower.after_saving("1\n25\n3\n") == Growth { lines: bytes_of("25\n3\n") }
}

test "a file that's cut short or rewritten is read from its start" {
  var follower = Follower.new("log")
  _ = follower.after_saving("1\n2\n3")
  text = each("", "1\n", "1\n7\n3\n4\n")
  expect follower.after_saving(text) == Growth { lines: [] }
  expect follower.poll() == Growth { lines: bytes_of(text), is_replaced: true }
}

test "a file that's caught while it's being saved again isn't a new one" {
  var follower = Follower.new("log")
  _ = follower.after_saving("1\n2\n")
  expect follower.after_saving("") == Growth { lines: [] }
  expect follower.after_saving("1\n2\n3\n") == Growth { lines: bytes_of("3\n") }
}

test "a file that's gone for a while loses nothing" {
  var follower = Follower.new("log")
  _ = follower.after_saving("1\n")
  io.remove("log")
  expect follower.poll() fails io.Error { reason: :missing, .. }
  expect follower.after_saving("1\n2\n") == Growth { lines: bytes_of("2\n") }
}

test "a backlog comes in pieces" {
  var follower = Follower.new("log")
  text = "12\n".repeat(400_000)
  first = follower.after_saving(text)
  second = follower.poll()
  expect first.has_more and not second.has_more and first.lines + second.lines == bytes_of(text)
}

test "however the writes are cut, each line comes once" (writes: List<List<u8>>) {
  var follower = Follower.new("log"), written = List<u8>(), received = List<u8>()
  for bytes in writes + [bytes_of("\n")] {
    written.extend(bytes)
    io.save("log", written)
    growth = follower.poll()
    expect not growth.is_replaced
    received.extend(growth.lines)
  }

  expect received == written
}

test "a folder is refused" {
  io.make_folders("logs")
  expect Follower.new("logs").open() fails io.Error { reason: :is_folder, .. }
}

test "the last rows of a file that's rotated aren't lost" {
  var follower = Follower.new("log")
  _ = follower.after_saving("1\n2\n")
  io.append_lines("log", "99\n")
  io.rename("log", "log.1")
  expect follower.after_saving("3\n") == Growth { lines: bytes_of("99\n") }
  expect follower.poll() == Growth { lines: bytes_of("3\n"), is_replaced: true }
}

type Change = write | look | rotate(is_slow: Bool)

test "however a file is written and rotated, each line comes once and in order" (
  changes: List<Change>,
) {
  var follower = Follower.new("log"), written = "first\n", received = List<u8>()
  received.extend(follower.after_saving(written).lines)
  for at, change in changes + [Change.look] {
    if change is :rotate(is_slow) {
      io.rename("log", "log.old")
      if is_slow {
        expect follower.poll() fails io.Error { reason: :missing, .. }
      }
    }

    if change is not :look {
      io.append_lines("log", "{at}\n")
      written.add("{at}\n")
    }

    // A file that comes and goes between two looks can't be followed.
    if change is not :write {
      for _ in 0..2 { received.extend(follower.poll().lines) }
    }
  }

  expect received == bytes_of(written)
}

test "a file that's rewritten just after it was checked gives no piece of the new one" {
  var follower = Follower.new("log")
  _ = follower.after_saving("1\n2\n")
  io.save("log", "2\n300\n")
  expect follower.read_on(io.open("log")) == Growth { lines: [] }
}
