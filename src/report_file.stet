// Reads and saves the report's file.
import file_changes { Snapshot }
import io
import ./encoding { Encoding }

// `snapshot` is what the file held when this program last read or saved it.
pub type ReportFile { encoding: Encoding, snapshot: Frozen<Snapshot> }

// A missing file is an empty report, which the first save creates.
pub fn open(path: Path) -> (ReportFile, List<Char>) {
  snapshot = file_changes.snapshot(path)
  contents = (snapshot.bytes else []).utf8() else fail io.error(path, :not_utf8)
  (chars, encoding) = encoding.decode(contents)
  (ReportFile { encoding, snapshot: Frozen.of(snapshot) }, chars)
}

// Fails with `changed` if something else has written the file, unless `overwrites` is set.
pub fn ReportFile.save(edit self, path: Path, chars: [Char], overwrites: Bool) {
  // No failure of the write is hidden.
  claim if succeeds and overwrites { io.update returned _ }
  claim if succeeds and not overwrites { Snapshot.replace_if_unchanged returned _ }
  claim if not overwrites { io.update never called }

  // An ordinary save writes this report to this file, if that's as it was last read or saved.
  claim before Snapshot.replace_if_unchanged(expected, written_to, written, _) {
    expected.bytes == old @snapshot.bytes
      and written_to == path
      and written == (old @encoding).encode(chars).bytes
  }

  claim if succeeds {
    @snapshot.bytes is some(saved) and saved == @encoding.encode(chars).bytes
  } else {
    @snapshot.bytes == old @snapshot.bytes
  }

  contents = @encoding.encode(chars).into_bytes()
  if overwrites {
    io.update(path, _ => copy contents)
  } else {
    @snapshot.value.replace_if_unchanged(path, contents)
  }

  @snapshot = Frozen.of(Snapshot { bytes: contents })
}

// Saves the report in a new file that only its owner can read, for when it can't go to its own.
// Returns that file's name.
pub fn ReportFile.keep_copy(self, chars: [Char]) -> Text {
  io.make_private_folders("harmonizer-unsaved")
  text = @encoding.encode(chars)
  var number = 0
  loop {
    number += 1
    path: Path = "harmonizer-unsaved/{number}.txt"
    if io.exists(path) { continue }

    // Unlike `io.save_new`, this takes a mode. It fails if another run has just taken the name.
    missing = Snapshot { bytes: none }
    missing.replace_if_unchanged(path, text, mode: 0o600) catch io.Error { reason: :changed, .. } {
      continue
    }

    return "harmonizer-unsaved/{number}.txt"
  }
}
