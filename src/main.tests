// The tests of the whole command are in src/end_to_end. This one needs a name that's private to
// main.
import system { FakeDisk }

test "a folder that can't be listed has no old pictures to name"
    with Fs, Disk, FileInfo, FileControl = FakeDisk.new() {
  Fs.files["a/3-cy-orbit.gif"] = []
  expect list_old_pictures("a", Set()) == ["3-cy-orbit.gif"]
  Fs.denied = ["a"]
  expect list_old_pictures("a", Set()).is_empty()
}
