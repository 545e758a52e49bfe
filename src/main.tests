// These tests run the real main on a fake terminal. Time is simulated, so waiting takes no time.
import sockets { FakeSignals }
import system { FakeDisk, FakeEnv, FakeLog, FakeStdin, FakeStdout }
import tasks
import unix { FakeTerminal }
import extra/tui
import ./desk { down }
import ./disk { on_disk, saved_names }
import ./samples { cord, kitchen, outline }

with Env = FakeEnv.new(),
  Fs, Disk, FileInfo, FileControl = FakeDisk.new(),
  Log = FakeLog.new(),
  Signals = FakeSignals.new(),
  Stdin = FakeStdin { input: [], stays_open: true },
  Stdout, Console = FakeStdout.new(),
  Terminal = FakeTerminal.new()

test "the README's walk from the labels to a checklist runs as it's shown" {
  run_as_written()
  Env.arguments = ["kitchen.json"]
  Stdin.after(1s, "gHonda\r3000\r3500\r2\r" + "cOrange cord\r15A 120V\r3\rp\r")
  Stdin.after(2s, "aSoup warmer\r800\r\r\rp{down}\r" + "aFridge\r200\r1200\r \rp{down}\r")
  Stdin.after(4s, "o3wq")
  (exit_code, _) = tasks.all(
    () => main(),
    () => {
      _ = tasks.sleep(3s)
      expect is_in_readme(screen_text().lines()[2..7].join("\n"))
    },
  )

  sheet = Fs.files["power-checklists.txt"].utf8() else panic("it's text")
  expect exit_code == 0 and sheet.starts_with("Checklist for Honda") and is_in_readme(sheet)
}

const readme: [u8] = embed "../README.md"

// Whether README.md shows this text as an indented block.
fn is_in_readme(text: Str) -> Bool {
  readme.contains(text.lines().map(line => copy "    {line}".trim_end()).join("\n"))
}

test "q quits, and the terminal is put back" {
  // If the q were lost, the program would rightly keep running.
  run_as_written()
  Stdin.after(2s, "q")
  expect main() == 0 and Terminal.mode is :normal
  expect Stdout.out.contains("Kitchen")
}

test "Ctrl-C isn't a success" {
  run_as_written()
  Stdin.after(1s, "\x03")
  expect main() == 130
}

test "the terminal is put back after SIGTERM" {
  run_as_written()  // If the signal were lost, the program would rightly keep running.
  Signals.after(1s, :term)
  _ = main()
  expect Terminal.mode is :normal and Signals.exit_signal == :term
}

test "the program says so if there's no terminal" {
  Terminal.attached = false
  expect main() == 1 and Log.lines.any(line => line.contains("can't use the terminal"))
}

test "--print writes the checklists, and needs no terminal" {
  run_as_written()
  Terminal.attached = false
  Env.arguments = ["--print", "camp.json"]
  expect main() == 1 and Log.lines.any(line => line.contains("there's no plan at camp.json"))

  Fs.files["camp.json"] = plan_file.encode(kitchen()).into_bytes()
  expect main() == 0 and Stdout.out == checklist.document(kitchen()).bytes
}

test "a file that isn't a plan is left alone" {
  run_as_written()
  Fs.files["power-plan.json"] = copy "shopping list".bytes
  expect main() == 1 and Fs.files["power-plan.json"] == "shopping list"
  expect Log.lines.any(line => line.contains("doesn't hold a plan"))
}

test "each change is saved as it's made, and the next run carries on from it" {
  run_as_written()
  Stdin.after(1s, "cBlue\r900\r3\r")
  Stdin.after(3s, "q")
  _ = tasks.all(
    () => main(),
    () => {
      _ = tasks.sleep(2s)
      expect saved_names("power-plan.json") == ["Blue"]
    },
  )

  Stdin.after(1s, "cRed\r900\r3\rq")
  expect main() == 0 and saved_names("power-plan.json") == ["Blue", "Red"]
}

test "a rewiring is saved at Enter, and the file is left alone at Esc" {
  run_as_written()
  before = plan_file.encode(kitchen()).into_bytes()
  Fs.files["power-plan.json"] = before
  Stdin.after(1s, "r")
  Stdin.after(2s, "\x1b")
  Stdin.after(4s, "r\r")
  Stdin.after(6s, "q")
  (exit_code, _) = tasks.all(
    () => main(),
    () => {
      _ = tasks.sleep(3s)
      expect Fs.files["power-plan.json"] == before and not screen_text().contains("Rewire")
      _ = tasks.sleep(2s)
      saved = on_disk("power-plan.json") else panic("it's there")
      expect saved.unpowered_appliances().is_empty()
    },
  )

  expect exit_code == 0
}

test "a lock is saved at once, and is there in the next run" {
  run_as_written()
  Fs.files["power-plan.json"] = plan_file.encode(kitchen()).into_bytes()
  for is_locked in [true, false] {
    Stdin.after(1s, "\x1b[Fl")
    Stdin.after(3s, "q")
    (exit_code, _) = tasks.all(
      () => main(),
      () => {
        _ = tasks.sleep(2s)
        saved = on_disk("power-plan.json") else panic("it's there")
        expect saved.rows[9].item.is_locked() == is_locked
        expect screen_text().contains("Freezer ★ ◆") == is_locked
      },
    )

    expect exit_code == 0
  }
}

test "a plan that can't be saved is flagged, and printed at the end" {
  run_as_written()
  Fs.free_bytes = 0
  Stdin.after(1s, "cBlue\r900\r3\r")
  Stdin.after(2s, "q")
  expect main() == 1
  expect Stdout.out.contains("SAVED:") and Stdout.out.contains(`"name": "Blue"`)
}

test "a save that failed is tried again after 3 seconds, with no key pressed" {
  run_as_written()
  Fs.free_bytes = 0
  Stdin.after(1s, "cBlue\r900\r3\r")
  Stdin.after(6s, "q")
  (exit_code, _) = tasks.all(
    () => main(),
    () => {
      _ = tasks.sleep(2s)
      expect screen_text().contains("NOT SAVED")
      Fs.free_bytes = 1_000_000
      _ = tasks.sleep(2100ms)
      expect saved_names("power-plan.json") == ["Blue"] and not screen_text().contains("NOT SAVED")
    },
  )

  expect exit_code == 0
}

// Plays the output so far on a terminal emulator.
fn screen_text() -> Text {
  var screen = tui.Pane.new(80, 24, 0)
  _ = screen.push(Stdout.out)
  screen.frame(0).text()
}

test "with no rescue copy, a change is saved as soon as the plan's file can be written" {
  run_as_written()
  Fs.free_bytes = 0
  Fs.denied = ["power-plan-rescue-1.json"]
  Stdin.after(1s, "cBlue\r900\r3\r")
  Stdin.after(2s, "cRed\r900\r3\r")
  Stdin.after(3s, "q")
  _ = tasks.all(
    () => main(),
    () => {
      _ = tasks.sleep(1500ms)
      expect screen_text().contains("no rescue copy")
      Fs.free_bytes = 1_000_000
      _ = tasks.sleep(1s)
      expect saved_names("power-plan.json") == ["Blue", "Red"]
    },
  )
}

test "leaving tries a failed save once more" {
  run_as_written()
  Fs.free_bytes = 0
  Stdin.after(1s, "cBlue\r900\r3\r")
  Stdin.after(3s, each("q", "\x03"))
  _ = tasks.all(
    () => main(),
    () => {
      _ = tasks.sleep(2s)
      Fs.free_bytes = 1_000_000
    },
  )

  expect saved_names("power-plan.json") == ["Blue"]
}

test "an unsaved plan is printed after Ctrl-C or a signal too" {
  run_as_written()
  Fs.free_bytes = 0
  Stdin.after(1s, "cBlue\r900\r3\r")
  if each(true, false) { Stdin.after(2s, "\x03") } else { Signals.after(2s, :term) }
  expect main() == 1 and Stdout.out.contains(plan_file.encode(outline([(0, cord("Blue", 900))])))
}

test "what another copy saved meanwhile stays, and this copy's plan is printed" {
  run_as_written()
  theirs = plan_file.encode(kitchen()).into_bytes()
  Stdin.after(1s, each("", "cRed\r900\r3\r"))
  Stdin.after(3s, "cBlue\r900\r3\r")
  Stdin.after(10s, "q")
  (exit_code, _) = tasks.all(
    () => main(),
    () => {
      _ = tasks.sleep(2s)
      Fs.write_file("power-plan.json", theirs)
      _ = tasks.sleep(7s)
      expect screen_text().contains("NOT SAVED: something else has changed the file")
    },
  )

  expect exit_code == 1 and Fs.files["power-plan.json"] == theirs
  expect Stdout.out.contains(`"name": "Blue"`)
}

test "an undo is saved too" {
  run_as_written()
  Fs.files["power-plan.json"] = plan_file.encode(kitchen()).into_bytes()
  Stdin.after(1s, "x")
  Stdin.after(2s, "z")
  Stdin.after(4s, "q")
  _ = tasks.all(
    () => main(),
    () => {
      _ = tasks.sleep(1500ms)
      expect not saved_names("power-plan.json").has("Honda")
      _ = tasks.sleep(1s)
      expect on_disk("power-plan.json") == kitchen()
    },
  )
}

test "a plan that can't be read isn't taken for a new one" {
  run_as_written()
  Fs.files["power-plan.json"] = plan_file.encode(kitchen()).into_bytes()
  Fs.denied = ["power-plan.json"]
  Stdin.after(1s, "q")
  expect main() == 1 and Stdout.out.is_empty()
}

test "w says so if the checklists can't be written" {
  run_as_written()
  Fs.files["power-plan.json"] = plan_file.encode(kitchen()).into_bytes()
  Fs.free_bytes = 0
  Stdin.after(1s, "3w")
  Stdin.after(2s, "q")
  expect main() == 0 and Stdout.out.contains("written:") and not Stdout.out.contains("Wrote")
}

test "w writes the checklists to a file" {
  run_as_written()
  Fs.files["power-plan.json"] = plan_file.encode(kitchen()).into_bytes()
  Stdin.after(1s, "3w")
  Stdin.after(2s, "q")
  expect main() == 0 and Stdout.out.contains("Wrote")
  expect Fs.files["power-checklists.txt"] == checklist.document(kitchen()).bytes
}

test "the checklists never replace the plan" {
  run_as_written()
  Env.arguments = ["power-checklists.txt"]
  Fs.files["power-checklists.txt"] = plan_file.encode(kitchen()).into_bytes()
  Stdin.after(1s, "3w")
  Stdin.after(2s, "q")
  expect main() == 0 and on_disk("power-checklists.txt") == kitchen()
}
