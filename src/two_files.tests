import system { FakeDisk }

fn disk_with_files() -> FakeDisk {
  var disk = FakeDisk.new()
  disk.files["a/first"] = "1".bytes
  disk.files["b/last"] = "2".bytes
  disk
}

with Fs, Disk, FileInfo, FileControl = disk_with_files(), Signals = sockets.FakeSignals.new()

fn mark_both(first: Path = "a/first", last: Path = "b/last") {
  update(first, last, (one, other) => (concat([one, "+"]), concat([other, "+"])))
}

// The contents of every file in both folders, so that a draft that's left behind shows too.
fn contents() -> List<Text> {
  io.list_names("a").map(name => io.read_text("a/{name}"))
    + io.list_names("b").map(name => io.read_text("b/{name}"))
}

test "both files are saved, and survive a power loss" {
  mark_both()
  Disk.restart(each(0..10))
  expect contents() == ["1+", "2+"]
}

test "a file that needs no change isn't replaced" {
  was = io.stat("b/last")
  update("a/first", "b/last", (_, other) => (concat(["new"]), copy other))
  expect contents() == ["new", "2"] and io.stat("b/last") == was
}

test "a link stays, and the file that it leads to keeps its permissions" {
  file_details.make_symlink("b/last", "link")
  file_details.chmod("b/last", 0o640)
  mark_both(last: "link")
  expect contents() == ["1+", "2+"] and file_details.link_target("link") == "b/last".bytes
  expect file_details.metadata("b/last", true)?.mode == 0o640
}

test "files are read in a read-only folder, and on a disk that can't lock them" {
  Fs.has_flock = each(true, false)
  mark_both()
  file_details.chmod("b/last", 0o444)
  file_details.chmod("b", 0o555)
  expect read("a/first", "b/last") == (concat(["1+"]), concat(["2+"]))
}

data Refused {}

test "a change that fails saves nothing" {
  expect update("a/first", "b/last", (_, _) => fail Refused {}) fails Refused {}
  expect contents() == ["1", "2"]
}

test "neither file is touched if one is read-only, or is in a read-only folder" {
  (locked, name): (Path, Str) =
    each(("a", "a/first"), ("a/first", "a/first"), ("b", "b/last"), ("b/last", "b/last"))
  was = (io.stat("a/first"), io.stat("b/last"))
  file_details.chmod(locked, 0o555)
  mark_both() catch io.Error(e) { expect (e.path, e.reason) == (name, :denied) }
  expect contents() == ["1", "2"] and (io.stat("a/first"), io.stat("b/last")) == was
}

test "neither file is touched if there's room for only one" {
  was = (io.stat("a/first"), io.stat("b/last"))
  Fs.free_bytes = 3
  expect mark_both() fails io.Error { reason: :full, .. }
  expect contents() == ["1", "2"] and (io.stat("a/first"), io.stat("b/last")) == was
}

test "another program's edit isn't overwritten" {
  (path, expected): (Text, List<Text>) = each(("a/first", ["x", "2"]), ("b/last", ["1", "x"]))
  expect update("a/first", "b/last", (_, _) => {
    Fs.files[path] = "x".bytes
    (concat(["3"]), concat(["4"]))
  }) fails io.Error { reason: :changed, .. }

  expect contents() == expected
}

fn saved() -> Text { "{io.read_text("a/first")} {io.read_text("b/last")}" }

test "whichever step fails, both files are put back" {
  Fs.failing_changes = [each(0..20)]
  var expected = "1+ 2+"
  mark_both() catch io.Error(_) { expected = "1 2" }
  Fs.failing_changes = []
  expect saved() == expected
}

test "if the disk goes on failing, a file that stays edited is reported" {
  Fs.syncs_before_failure = each(0..5)
  var allowed: List<Text> = ["1+ 2+"]
  mark_both() catch e {
    allowed = match e {
      io.Error(_) => ["1 2"]
      NotUndone(_) => ["1+ 2", "1+ 2+"]
    }
  }

  expect allowed.has(saved())
}

test "a power loss never leaves only the last file saved" {
  Disk.power_loss_after = each(0..12)
  mark_both() catch _ {}
  Disk.restart(each(0..10))
  expect saved() is "1 2" | "1+ 2" | "1+ 2+"

  // What it left behind doesn't block the next run.
  mark_both()
  expect contents().size == 2
}
