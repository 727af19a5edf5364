// The shells of the steps that have started. What they print has to be read all the time, since a
// process that outlasts its shell has only a moment to end, and can't while its pipe is full.
import children
import exec
import tasks
import ./build_log { BuildLog }

// How long a cancelled step has between SIGTERM and SIGKILL.
const grace = 3s

// How often to try again, while the log's reader is behind.
const log_retry = 20ms

pub data Exit { position: Size, run: exec.RunResult }

pub type Shells {
  children: children.Children<Size>,  // by their steps' positions
  ids: Map<Size, exec.ChildId> = Map(),
  pub readonly exits: List<Exit> = [],  // those that haven't been taken, oldest first
  pub log: BuildLog,
}

// It's what the system said of the child with that position as its key.
pub spec fn is_real(exit: Exit) -> Bool {
  any children.Children<Size>.next(_) returned event {
    event is some(:exited(key, run)) and key == exit.position and run == exit.run
  }
}

pub spec fn adds_real_exits(earlier: [Exit], later: [Exit]) -> Bool {
  every exit in later { earlier.has(exit) or is_real(exit) }
}

pub fn Shells.new() -> Shells {
  Shells { children: children.Children<Size>.new(max_queued_bytes: 0), log: BuildLog.open() }
}

// It will have an exit, even if it didn't start.
pub fn Shells.add(edit self, position: Size, take started: exec.StartResult) {
  if not @children.add(position, started, stop: exec.StopOptions { grace }) {
    panic("each step is started once")
  }

  if @children.child(position) is some(id) { @ids[position] = id }

  // The first wait for a child takes two descriptors, which its start has just freed. Under
  // `read_while`, it could take those that were reserved for the work.
  tasks.limit_waits(0s, () => @children.wait())
  @take_events()
}

// Whether one has ended whose exit hasn't been taken, as of this moment.
pub fn Shells.has_any_ended(self) -> Bool {
  not @exits.is_empty() or @ids.any((_, id) => Exec.has_ended(id))
}

pub fn Shells.take_exit(edit self) -> Exit? {
  if @exits.is_empty() { none } else { @exits.remove(0) }
}

// Waits for one to print or end. It may return sooner, while there's some of the log to write.
pub fn Shells.wait(edit self) {
  @wait_for_event()
  @take_events()
}

type Outcome<R, E> = done(R) | failed(E)

// Does slow work, and goes on reading what the shells print whenever that waits or takes turns.
pub fn Shells.read_while<R: Owned, E: Owned>(edit self, work: concurrent fn() -> R fails E) -> R {
  claim adds_real_exits(old @exits, @exits)

  if @ids.is_empty() { return work() }

  // Only a wait is cut short when the work ends or fails, since a canceled write drops the log.
  work_ended = tasks.Notify.new()
  (_, outcome) = work_ended.watch(
    watch => tasks.all(
      () => {
        while not watch.was_woken() and not tasks.is_canceled() {
          tasks.cancel_on_wake(work_ended, () => @wait_for_event())
          @take_events()
        }
      },
      () => {
        made = Outcome<R, E>.done(work()) catch e { :failed(e) }
        work_ended.wake_all()
        made
      },
    )
  )

  match take outcome {
    :done(value) => value
    :failed(cause) => fail cause
  }
}

// Stops those that are still running, and waits for the log to be read.
pub fn Shells.close(edit self) {
  @children.stop_all()
  @log.flush()
}

fn Shells.wait_for_event(edit self) {
  if not @log.is_behind() { return @children.wait() }

  tasks.limit_waits(log_retry, () => @children.wait())
  @log.write_what_fits()
}

fn Shells.take_events(edit self) {
  claim adds_real_exits(old @exits, @exits)

  while @children.next() is some(event) {
    match event {
      // Standard output is kept for the report.
      :output(_, bytes) | :error(_, bytes) => @log.add(bytes)
      :writable(_) => panic("no step is sent any input")
      :exited(position, run) => {
        @ids.swap_remove(position)
        @exits.push(Exit { position, run })
      }
    }
  }
}
