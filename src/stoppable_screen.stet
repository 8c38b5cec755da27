// The terminal's output, for a program that has to keep a copy of its work after a signal.
//
// The usual provider waits until the terminal has taken all of the output, even after a signal. If
// the connection had hung, the program would be killed while it waited.
import screen_io { ScreenIo }
import system { Stdout }
import tasks

// How long a frame that's partly written may take to finish, once a signal has come.
const time_to_finish_frame = 1s

// Wraps the ScreenIo of `terminal.full_screen`.
pub data StoppableScreen {}

pub StoppableScreen is ScreenIo {
  forward size, palette, is_full_screen, hold, release, read, wait_for_resize, suspend

  fn draw(self, text: Str) -> ScreenIo.draw {
    match Stdout.write_unbuffered(text.bytes, time_to_finish_frame.ms()) {
      // If the terminal has been lost, the next read says so.
      :done | :torn(_) | :failed(_) => :done
      :canceled => :canceled
      :timed_out => :timed_out
      :malformed => :malformed
    }
  }

  // After a signal this would only reset the terminal's modes, which `full_screen` does too.
  fn write(self, text: Str) {
    if not tasks.is_canceled() { ScreenIo.write(text) }
  }
}
