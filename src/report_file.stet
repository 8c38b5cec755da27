// Reads and saves the report's file.
import file_changes { Snapshot }
import io
import ./encoding { Encoding }

// `snapshot` is what the file held when this program last read or saved it.
pub type ReportFile { encoding: Encoding, snapshot: Frozen<Snapshot> }

// A missing file is an empty report, which the first save creates.
pub fn open(path: Path) -> (ReportFile, List<Char>) {
  snapshot = file_changes.snapshot(path)
  contents = (snapshot.bytes else []).utf8() else fail io.error(path, :not_utf8)
  (chars, encoding) = encoding.decode(contents)
  (ReportFile { encoding, snapshot: Frozen.of(snapshot) }, chars)
}

// Fails with `changed` if something else has written the file, unless `overwrites` is set.
pub fn ReportFile.save(edit self, path: Path, chars: [Char], overwrites: Bool) {
  // No failure of the write is hidden.
  claim if succeeds and overwrites { io.update returned _ }
  claim if succeeds and not overwrites { Snapshot.replace_if_unchanged returned _ }
  claim if not overwrites { io.update never called }

  contents = @encoding.encode(chars).into_bytes()
  if overwrites {
    io.update(path, _ => copy contents)
  } else {
    @snapshot.value.replace_if_unchanged(path, contents)
  }

  @snapshot = Frozen.of(Snapshot { bytes: contents })
}

// Saves the report under a new name in a folder that only its owner can read, for when it can't go
// to its own file. Returns that name.
pub fn ReportFile.keep_copy(self, chars: [Char]) -> Text {
  io.make_private_folders("harmonizer-unsaved")
  var number = 0
  loop {
    number += 1
    io.save_new(
      "harmonizer-unsaved/{number}.txt",
      @encoding.encode(chars),
    ) catch io.Error { reason: :exists, .. } {
      continue
    }

    return "harmonizer-unsaved/{number}.txt"
  }
}
