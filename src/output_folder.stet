// The folder that a run publishes in, and the lock that keeps other runs out of it.
import exec
import io
import net
import tasks
import ./times { Epoch }

// It's locked until it's dropped.
pub unique type OutputFolder {
  pub readonly folder: io.Folder,
  pub readonly real_path: Text,
  pub readonly epoch: Epoch,  // the latest time that anything published in it may have
  lock: io.Lock,
}

// Long enough for the steps of a killed run to be gone.
const lock_wait = 5s

pub data InUse { folder: Text }

InUse is Shown {
  fn text(self) -> LogLine { "another run is using {@folder}" }
}

// Creates the folder if it's missing.
pub fn OutputFolder.open(path: Path, epoch: Epoch) -> OutputFolder {
  claim if succeeds { result.epoch == epoch }

  folder = io.Folder.open_or_create(path)
  lock = folder.lock(lock_wait) catch io.Error { reason: :busy, .. } {
    fail InUse { folder: folder.name }
  }

  OutputFolder { folder, real_path: io.real_path(path), epoch, lock }
}

// Each step holds a copy of the lock, so that if this program is killed, the next run can't begin
// while a step may still be writing.
pub fn OutputFolder.copy_lock(self) -> net.Conn {
  match Exec.from_file(@lock.file, 0) {
    :ok(conn) => conn
    :failed(cause) => fail @folder.error("", cause)
  }
}

// Only this is sure to save the times or the mode of what can't be opened. Some disks don't offer
// it.
pub fn OutputFolder.sync_disk(self) {
  match tasks.uncanceled(forever, () => FileControl.sync_filesystem(@folder.handle)) {
    :done | :failed(:invalid) => {}
    :failed(cause) => fail @folder.error("", cause)
    else => fail @folder.error("", :other)
  }
}
