// A stand-in for sh on the simulated machine, with just the commands that the tests' steps need.
import file_details
import io
import system
import tasks

// Runs commands that are separated by "; ". Their paths are relative to $STAGE.
pub fn run() -> u8 {
  [_, _, line] = Env.args() else panic("expected -c, -- and a line")
  for command in line.split_text("; ") {
    words = command.words().list()
    if words is ["exit", code] { return u8(number(code)) }
    perform(words) catch _ { return 1 }
  }

  0
}

fn perform(words: [Str]) {
  match words {
    [] => {}
    ["sleep", seconds] => _ = tasks.sleep(1s * number(seconds))
    ["pause", ms] => _ = tasks.sleep(1ms * number(ms))
    ["print", kilobytes] => io.write_stdout("x".repeat(1000 * number(kilobytes)))
    // It adds to the file in place, and syncs nothing, as most programs do.
    ["write", path, text] => {
      if path.cut_last('/') is (folder, some(_)) { io.make_folders(staged(folder), durable: false) }
      io.open_to_write(staged(path), durable: false).add(text)
    }
    ["touch", path, modified, accessed] => file_details.with_parent(
      staged(path),
      (folder, name) => {
        file_details.set_metadata(folder, name, modified: time(modified), accessed: time(accessed))
      },
    )
    ["link", from, at] => file_details.make_hard_link(staged(from), staged(at))
    ["symlink", target, at] => file_details.with_parent(staged(at), (folder, name) => {
      bytes = target.replace("$STAGE", stage()).bytes
      if FileControl.any_link_in(bytes, folder.handle, name) is :failed(cause) { fail cause }
    })
    ["mkdir", path] => io.make_folders(staged(path), durable: false)
    ["rmdir", path] => io.remove(staged(path), durable: false)
    ["mkfifo", path] => file_details.make_pipe(staged(path), 0o644)
    ["chmod", mode, path] => file_details.chmod(staged(path), octal(mode))
    ["chown", user, group, path] => file_details.chown(staged(path), number(user), number(group))
    ["setfattr", name, value, path] => {
      file = io.open_to_write(staged(path), durable: false)
      if FileControl.set_attribute(file.handle, name, value) is :failed(cause) {
        fail file.error(cause)
      }
    }
    else => panic("the fake shell has no such command")
  }
}

fn stage() -> Text { "{Env.get("STAGE") else panic("STAGE isn't set")}" }

fn staged(path: Str) -> Path { system.any_path("{stage()}/{path}") }

fn number(word: Str) -> Int { word.to_int() else panic("expected a number") }

fn time(seconds: Str) -> system.FileTime { system.FileTime.from_seconds(number(seconds)) }

fn octal(word: Str) -> Int { Int(word.parse_digits(8) else panic("expected a mode")) }
