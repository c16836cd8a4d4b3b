import sim
import system { FakeDisk }

fn disk_with_old_image() -> FakeDisk {
  var disk = FakeDisk.new()
  disk.files["out/map.img"] = copy "old".bytes
  disk.files["out/map.hdr"] = copy "old".bytes
  disk
}

with Fs, Disk, FileInfo, FileControl = disk_with_old_image()

fn has_no_wrong_header() -> Bool {
  Fs.files.get("out/map.hdr") is none or Fs.files.get("out/map.hdr") == Fs.files.get("out/map.img")
}

test "whatever fails, a header is only beside the image that it describes" {
  always(has_no_wrong_header, () => simulate(() => sim.with_crashes(() => {
    save_image("out", "map", "new", [], add => add("new")) catch _ {}
  })))
}

test "if the work fails, the old image stays" {
  expect save_image("out", "map", "new", [], add => {
    add("half")
    if Fs.files.has("out/map.img") { fail images.bad_file("a.img", "it shrank") }
  }) fails images.BadFile { .. }

  expect Fs.files["out/map.img"] == "old".bytes and Fs.files["out/map.hdr"] == "old".bytes
}
