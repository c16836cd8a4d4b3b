import cores
import sim
import system { FakeDisk }
import tasks

fn disk_with_old_image() -> FakeDisk {
  var disk = FakeDisk.new()
  disk.files["out/map.img"] = copy "old".bytes
  disk.files["out/map.hdr"] = copy "old".bytes
  disk
}

with Fs, Disk, FileInfo, FileControl = disk_with_old_image()

fn has_no_wrong_header() -> Bool {
  Fs.files.all((name, bytes) => not name.ends_with(".hdr") or Fs.files.get("out/map.img") == bytes)
}

test "whatever fails, a header is only beside the image that it describes" {
  if each(false, true) { Fs.files["out/map.img.hdr"] = copy "old".bytes }
  always(has_no_wrong_header, () => simulate(() => sim.with_crashes(() => {
    save_image("out", "map", "new", 3, [], draft => {
      draft.write_at(1, "ew")
      _ = tasks.sleep(5ms)  // long enough for a sync in the background
      draft.write_at(0, "n")
    }) catch _ {}
  })))
}

test "a first save that's cut short leaves no lone header to refuse the next one" {
  Fs.files.clear()
  always(has_no_wrong_header, () => {
    simulate(() => sim.with_crashes(() => {
      save_image("out", "map", "new", 3, [], draft => draft.write_at(0, "new")) catch _ {}
    }))

    Disk.restart(Sim.below(9))
  })
}

test "saving changes no input, whatever its name" {
  name = each("map.img", "map.hdr", "map.img.hdr", "map.dat", "map")
  Fs.files["out/{name}"] = copy "input".bytes
  save_image(
    "out",
    "map",
    "new",
    3,
    ["out/{name}"],
    draft => draft.write_at(0, "new"),
  ) catch images.BadFile(_) {}
  expect Fs.files["out/{name}"] == "input".bytes
  expect (Fs.files["out/map.img"] == "new".bytes) == (name is "map.dat" | "map")
}

test "if the work fails, the old image stays" {
  expect save_image("out", "map", "new", 8, [], draft => {
    draft.write_at(0, "half")
    if Fs.files.has("out/map.img") { fail images.bad_file("a.img", "it shrank") }
  }) fails images.BadFile { .. }

  expect Fs.files["out/map.img"] == "old".bytes and Fs.files["out/map.hdr"] == "old".bytes
}

test "a sync that fails in the background fails the save" {
  expect save_image("out", "map", "new", 3, [], draft => {
    Disk.sync_yielding.answer_next(:failed(:full))
    draft.write_at(0, "new")
    _ = tasks.sleep(5ms)
  }) fails io.Error { reason: :full, .. }

  expect Fs.files["out/map.img"] == "old".bytes and Fs.files["out/map.hdr"] == "old".bytes
}

test "several cores write one image" {
  simulate(() => {
    save_image("out", "map", "new", 26, [], draft => {
      _ = cores.map(List.filled_by(26, at => at), at => draft.write_at(at, [u8('a' + at)]))
    }) catch _ {
      return
    }

    expect Fs.files["out/map.img"] == "abcdefghijklmnopqrstuvwxyz".bytes
  })
}

test "whatever the folder holds, saving either changes nothing or replaces just an earlier result" {
  Fs.files.clear()
  for name in ["map.img", "map.hdr", "map.img.hdr", "map.dat", "other.hdr"] {
    if each(false, true) { Fs.files["out/{name}"] = copy name.bytes }
  }

  var expected = copy Fs.files
  if expected.has("out/map.img") or not expected.has("out/map.hdr") {
    _ = expected.swap_remove("out/map.img.hdr")
    for name in ["out/map.img", "out/map.hdr"] { expected[name] = copy "new".bytes }
  }

  save_image(
    "out",
    "map",
    "new",
    3,
    [],
    draft => draft.write_at(0, "new"),
  ) catch images.BadFile(_) {}
  expect Fs.files == expected
}

// Another program saves its own image in the folder, once.
fn add_other_image() {
  if Fs.files.has("out/map.dat") { return }
  for name in ["out/map.dat", "out/map.hdr"] { Fs.files[name] = copy "theirs".bytes }
}

test "whatever fails, a header with no image stays, even if it's put there during the work" {
  Fs.files.clear()
  if each(false, true) { add_other_image() }
  simulate(() => sim.with_crashes(() => {
    save_image("out", "map", "new", 3, [], draft => {
      draft.write_at(0, "new")
      add_other_image()
    }) catch _ {}
  }))

  expect Fs.files.get("out/map.hdr") == Fs.files.get("out/map.dat")
  expect not Fs.files.has("out/map.img")
}
