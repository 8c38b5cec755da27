import file_details
import system { FakeDisk }

with Fs, Disk, FileInfo, FileControl = FakeDisk.new()

test "only its owner can read a copy, even in a folder that others can" {
  io.make_folders("harmonizer-unsaved/1.txt")
  (file, _) = open("report.txt")
  expect file.keep_copy(['ሀ']) == "harmonizer-unsaved/2.txt"
  expect file_details.metadata("harmonizer-unsaved/2.txt", false) is some(kept)
    and (kept.mode & 0o077) == 0
}
