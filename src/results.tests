import system { FakeDisk }

// Otherwise a power cut while the new table was being saved could bring old frames back beside it.
test "once an earlier run is removed, no power cut brings any of it back"
    with Fs, Disk, FileInfo, FileControl = FakeDisk.new() {
  for name in ["yield.csv", frame_name(1), frame_name(2)] { Fs.files["o/{name}"] = [1] }
  remove_earlier_run("o")
  Disk.restart(each(0..10))
  expect io.list_names("o").is_empty()
}
