// Standard error, while steps are running. What its reader isn't ready for is kept for later, so
// that a pager or a paused terminal holds up neither the steps nor a signal.
import exec
import net

// Once it has kept this many bytes, it waits for the reader after all.
const max_backlog = 64 << 20

pub type BuildLog {
  stream: net.ConnId?,  // none if standard error can only be written to in a way that blocks
  backlog: List<u8> = [],
  sent: Size = 0,  // how much of the backlog has been written
} where sent <= backlog.size

pub fn BuildLog.open() -> BuildLog {
  BuildLog { stream: if Exec.standard_stream(:error) is :ok(conn) { conn } else { none } }
}

pub fn BuildLog.is_behind(self) -> Bool { @sent < @backlog.size }

pub fn BuildLog.add(edit self, bytes: [u8]) {
  if @stream is none { return write_blocking(bytes) }

  @backlog.extend(bytes)
  @write_what_fits()
  if @backlog.size > max_backlog { @flush() }
}

pub fn BuildLog.line(edit self, line: LogLine) { @add("{line}\n") }

pub fn BuildLog.write_what_fits(edit self) {
  stream = @stream else return

  // A log that can't be written is dropped, and doesn't fail a step.
  if Net.write_some(stream, @backlog[@sent..]) is :sent(count) and @sent + count < @backlog.size {
    @sent += count
  } else {
    @clear()
  }
}

// Waits until the reader has taken everything. If the task is canceled, the rest is dropped.
pub fn BuildLog.flush(edit self) {
  if @stream is some(stream) and @is_behind() { _ = Net.write(stream, @backlog[@sent..]) }
  @clear()
}

fn BuildLog.clear(edit self) {
  @sent = 0
  @backlog.clear()
}

pub fn write_blocking(bytes: [u8]) { _ = Stderr.write(bytes) }
