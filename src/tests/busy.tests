// What happens to the other steps while the program is busy with one step's outputs.
import server/scenarios { main_host, read_file, start_command, wait }
import ../main { FewJobs, Seconds, command, step, with_steps }
import ../steps { Step }
import ./disk { has_staging, tree }

type Durations = List<Seconds> where 2 <= it.size <= 4

// Keeps the program busy with the outputs of the first step, which has to last for 2 seconds.
fn hold_up_first_step(time: Duration) {
  wait(1s)
  expect main_host().edit_disk(disk => disk.stall("out/.emit-staging/0"))
  wait(time)
  _ = main_host().edit_disk(disk => disk.stall(none))
}

test "however busy the program is, an output has nothing from a step that began after its own ended" (
  durations: Durations,
  busy_for: Seconds,
  jobs: FewJobs,
) with scenarios {
  // Each step notes its start and its end in a file that they all link to. No two end together.
  var list: List<Step> = [step("large", "write large L; sleep 2", ["large"])]
  for at, seconds in durations {
    outputs = List.filled_by(9, name => "{at}/{name}")
    links = outputs.map(path => "link ../../../diary {path}").join("; ")
    run = "write ../../../diary (; {links}; sleep {seconds}; pause {200 << at}; write ../../../diary {at}"
    list.push(step("{at}", run, outputs))
  }

  with_steps(list, () => {
    process = start_command("steps.json --out out --epoch 1000 --jobs {jobs}")
    hold_up_first_step(2s * busy_for + 100ms)
    expect process.wait_for_exit(1m) == 0
    for at in 0..durations.size {
      diary = read_file("out/{at}/8") else panic("it wasn't published")
      expect diary.cut_text("{at}").1 is some(later) and not later.has('(')
    }
  })
}

type Kilobytes = Int where 1 <= it <= 200

test "however long a step's outputs take to list, what a running step prints is still read" (
  size: Kilobytes,
) with scenarios {
  list = [
    step("large", "write x X; link x d/a; symlink a d/l; sleep 2", ["d/"]),
    step("loud", "sleep 5; print {size}; sleep 60"),
    step("next", "write d/e/b B", ["d/e/b"]),
  ]

  stalled = each("0", "0/d")
  with_steps(list, () => {
    process = start_command("steps.json --out out --epoch 1000 --jobs 2")
    wait(1s)
    expect main_host().edit_disk(disk => disk.stall("out/.emit-staging/{stalled}"))
    wait(5s)
    expect process.stderr().size == size * 1000 and Exec.spawn.calls.size == 2

    _ = main_host().edit_disk(disk => disk.stall(none))
    expect process.wait_for_exit(2m) == 0 and tree() == "d/a=X d/e/b=B"
  })
}

test "a signal while the program is busy stops the other steps, and nothing stays staged"
    with scenarios {
  list = [step("large", "write a A; link a b; sleep 2", ["b"]), step("long", "sleep 3600", ["c"])]
  with_steps(list, () => {
    process = start_command(command)
    wait(1s)
    expect main_host().edit_disk(disk => disk.stall("out/.emit-staging/0"))
    wait(2s)
    process.signal(:term)
    wait(1s)
    _ = main_host().edit_disk(disk => disk.stall(none))
    expect process.wait_for_exit(10s) == 143 and process.stderr() == ""
    expect process.stdout() == """
      discarded a from large: the step didn't declare it
      discarded b from large: the run was interrupted
      discarded c from long: the run was interrupted

      """

    expect tree() == "" and not has_staging()
  })
}
