// These tests run the real main in several windows at once, each a process that can be killed.
import extra/tui
import server/scenarios {
  HostProcess, main_host, power_loss, read_file, remove_file, run_command, set_disk_fault,
  start_command, wait, write_file,
}
import /test/example { example }
import ./disk { saved_names }
import ./main

with scenarios

const add_kettle = "aKettle\r900\r\r\r"
const add_toaster = "aToaster\r800\r\r\r"

fn with_camp(scene: fn()) {
  scenarios.run(main.main, autostart: false, files: [("camp.json", example)], scene)
}

fn open_window(path: Str = "camp.json") -> HostProcess {
  window = start_command(path, has_terminal: true)
  wait(100ms)
  window
}

// Types the keys, and returns the text on the screen, well before a failed save is tried again.
fn press(window: HostProcess, keys: Str, columns: Size = 80, rows: Size = 24) -> Text {
  window.type_text(keys)
  wait(100ms)
  var screen = tui.Pane.new(columns, rows, 0)
  _ = screen.push(window.terminal_output().bytes)
  screen.frame(0).text()
}

// Opens the camp twice, and changes it in the first window. Returns the second, which can't save.
fn second_window() -> HostProcess {
  (first, second) = (open_window(), open_window())
  expect press(first, "o").contains("Red Honda passes")
  second
}

// Returns the names that a file has after the camp's own 16.
fn added_names(path: Path) -> List<Text> { copy saved_names(path)[16..] }

test "a second copy's work outlasts a kill, in a rescue file" {
  with_camp(() => {
    old_names = saved_names("camp.json")
    window = second_window()
    reordered = read_file("camp.json")
    screen = press(window, add_kettle)
    expect screen.contains("NOT SAVED") and screen.contains("power-plan-rescue-1.json")
    expect press(window, add_toaster).contains("Toaster")
    window.signal(:kill)

    expect saved_names("power-plan-rescue-1.json") == old_names + ["Kettle", "Toaster"]
    expect press(open_window("power-plan-rescue-1.json"), "\x1b[F").contains("Toaster")
    expect read_file("power-plan-rescue-2.json") is none
    expect read_file("camp.json") == reordered and saved_names("camp.json") == old_names
  })
}

test "a rescue leaves alone a file that was there, or that's been overwritten" {
  with_camp(() => {
    write_file("power-plan-rescue-1.json", "keep me")
    window = second_window()
    expect press(window, add_kettle).contains("power-plan-rescue-2.json")
    expect added_names("power-plan-rescue-2.json") == ["Kettle"]

    write_file("power-plan-rescue-2.json", "me too")
    expect press(window, add_toaster).contains("power-plan-rescue-3.json")
    expect added_names("power-plan-rescue-3.json") == ["Kettle", "Toaster"]
    expect read_file("power-plan-rescue-1.json") == "keep me"
    expect read_file("power-plan-rescue-2.json") == "me too"
  })
}

test "the message on leaving names the rescue file" {
  with_camp(() => {
    window = second_window()
    _ = press(window, add_kettle + "q")
    expect window.wait_for_exit(1s) == 1
    (_, after_plan) = window.terminal_output().cut_text(`"name": "Kettle"`)
    expect after_plan is some(message) and message.contains("power-plan-rescue-1.json")
  })
}

test "with no save and no rescue copy, the screen says so, and leaving prints the plan" {
  with_camp(() => {
    window = open_window()
    set_disk_fault(:full)
    screen = press(window, add_kettle)
    expect screen.contains("NOT SAVED") and screen.contains("no rescue copy")
    _ = press(window, "q")
    expect window.wait_for_exit(1s) == 1
    (_, after_plan) = window.terminal_output().cut_text(`"name": "Kettle"`)
    expect after_plan is some(message) and message.contains("no rescue copy")
  })
}

test "there's no rescue file after saves that succeed, or after --print" {
  with_camp(() => {
    window = open_window()
    _ = press(window, add_kettle + "q")
    expect window.wait_for_exit(1s) == 0 and added_names("camp.json") == ["Kettle"]
    expect start_command("--print camp.json").wait_for_exit(1s) == 0
    expect read_file("power-plan-rescue-1.json") is none
  })
}

test "a rescue file stops following once a save succeeds, and is used again if one fails" {
  with_camp(() => {
    window = open_window()
    write_file("camp.json", "theirs")
    _ = press(window, add_kettle)
    write_file("camp.json", example)
    wait(3s)
    screen = press(window, add_toaster)
    expect not screen.contains("NOT SAVED") and not screen.contains("rescue")
    expect added_names("camp.json") == ["Kettle", "Toaster"]
    expect added_names("power-plan-rescue-1.json") == ["Kettle"]

    write_file("camp.json", "theirs")
    expect press(window, "zz").contains("power-plan-rescue-1.json")
    expect added_names("power-plan-rescue-1.json").is_empty()
  })
}

test "a rescue file that's overwritten just before the window closes is made again" {
  with_camp(() => {
    window = second_window()
    _ = press(window, add_kettle)
    write_file("power-plan-rescue-1.json", "theirs")
    window.signal(:hup)
    _ = window.wait_for_exit(1s)
    expect added_names("power-plan-rescue-2.json") == ["Kettle"]
  })
}

// Waits for as long as the program has to notice a change to its file, and returns the screen.
fn left_alone(window: HostProcess) -> Text {
  wait(3900ms)
  press(window, "")
}

test "a file that's replaced or cut short after the last change is noticed, and the work rescued" {
  theirs = example[..each(example.size, 500)]
  with_camp(() => {
    old_names = saved_names("camp.json")
    window = open_window()
    _ = press(window, add_kettle)
    write_file("camp.json", theirs)
    screen = left_alone(window)
    expect screen.contains("NOT SAVED") and screen.contains("power-plan-rescue-1.json")
    expect saved_names("power-plan-rescue-1.json") == old_names + ["Kettle"]

    _ = press(window, "q")
    expect window.wait_for_exit(1s) == 1 and window.terminal_output().contains(`"name": "Kettle"`)
    expect read_file("camp.json") == theirs.utf8()
  })
}

test "a file that's replaced just before leaving is noticed, and the work rescued" {
  is_closed = each(true, false)
  with_camp(() => {
    window = open_window()
    _ = press(window, add_kettle)
    write_file("camp.json", example)
    if is_closed { window.signal(:hup) } else { window.type_text("q") }
    expect window.wait_for_exit(1s) == if is_closed { 129 } else { 1 }
    expect saved_names("power-plan-rescue-1.json").has("Kettle")
    expect read_file("camp.json") == example.utf8()
  })
}

test "a file that's deleted after the last change is written again" {
  leaves_at_once = each(true, false)
  with_camp(() => {
    window = open_window()
    _ = press(window, add_kettle)
    saved = read_file("camp.json")
    remove_file("camp.json")
    if not leaves_at_once {
      expect not left_alone(window).contains("NOT SAVED") and read_file("camp.json") == saved
    }

    _ = press(window, "q")
    expect window.wait_for_exit(1s) == 0 and read_file("camp.json") == saved
    expect read_file("power-plan-rescue-1.json") is none
  })
}

test "nothing is said of a file that's written with the same bytes, or that isn't there yet" {
  (path, keys) = each(("camp.json", add_kettle), ("camp.json", ""), ("new.json", ""))
  with_camp(() => {
    window = open_window(path)
    before = press(window, keys)
    write_file("camp.json", read_file("camp.json") else panic("it's there"))
    expect left_alone(window) == before

    // Nor does looking at the file need any room on the disk.
    set_disk_fault(:full, optional: true)
    expect left_alone(window) == before
    _ = press(window, "q")
    expect window.wait_for_exit(1s) == 0 and read_file("new.json") is none
  })
}

// Rewires the camp so that it passes, and opens it in a window that then sits idle.
fn idle_window() -> HostProcess {
  first = open_window()
  _ = press(first, "r\rq")
  expect first.wait_for_exit(1s) == 0
  open_window()
}

// Makes the fridge too much for its cord, in a window of its own.
fn raise_fridge() {
  window = open_window()
  screen = press(window, "\x1b[B\x1b[Be\r\x152500\r\r\r")
  expect screen.lines().any(line => line.contains("Fridge") and line.contains("2,500 W"))
  _ = press(window, "q")
  expect window.wait_for_exit(1s) == 0
}

test "an idle window says that the file has changed while that's so, and saves nothing" {
  with_camp(() => {
    window = idle_window()
    passing = read_file("camp.json") else panic("it's there")
    raise_fridge()
    raised = read_file("camp.json") else panic("it's there")
    screen = left_alone(window)
    expect screen.contains("file has changed") and not screen.contains("NOT SAVED")

    write_file("camp.json", passing)
    expect not left_alone(window).contains("file has changed")

    write_file("camp.json", raised)
    _ = press(window, "q")
    expect window.wait_for_exit(1s) == 0 and read_file("camp.json") == raised
    expect read_file("power-plan-rescue-1.json") is none
  })
}

test "w writes no checklists for a plan that another window has changed" {
  has_waited = each(true, false)
  with_camp(() => {
    window = idle_window()
    raise_fridge()
    if has_waited { wait(4s) }
    expect press(window, "3w").contains("Not written. The plan's file has changed.")
    expect read_file("power-checklists.txt") is none
  })
}

test "w writes no checklists once the lead's own work has been replaced" {
  with_camp(() => {
    window = open_window()
    _ = press(window, add_kettle)
    write_file("camp.json", example)
    expect press(window, "3w").contains("Not written. The plan's file has changed.")
    expect read_file("power-checklists.txt") is none
  })
}

test "a w that finds the lead's work deleted writes it again, so that the next w works" {
  with_camp(() => {
    window = open_window()
    _ = press(window, add_kettle + "3")
    saved = read_file("camp.json")
    remove_file("camp.json")
    expect press(window, "w").contains("Not written. The plan's file has changed.")
    expect read_file("camp.json") == saved and read_file("power-checklists.txt") is none
    expect press(window, "w").contains("Wrote power-checklists.txt")
    expect read_file("power-checklists.txt") == run_command("--print camp.json").stdout
    _ = press(window, "q")
    expect window.wait_for_exit(1s) == 0
  })
}

test "an idle window's warning gives way to NOT SAVED once the lead makes a change there" {
  with_camp(() => {
    old_names = saved_names("camp.json")
    (window, other) = (open_window(), open_window())
    _ = press(other, "oq")
    reordered = read_file("camp.json")
    expect left_alone(window).lines().last_items(2)
      == ["The plan's file has changed.", "Quit, and open it again."]

    screen = press(window, add_kettle)
    expect screen.lines().last_items(2) == [
      "NOT SAVED: something else has changed the file",
      "Your work is in power-plan-rescue-1.json",
    ]
    expect not screen.contains("file has changed") and not screen.contains("Quit, and")
    expect saved_names("power-plan-rescue-1.json") == old_names + ["Kettle"]
    _ = press(window, "q")
    expect window.wait_for_exit(1s) == 1 and read_file("camp.json") == reordered
  })
}

test "a rescue leaves a form open, and its file then gets the form's item too" {
  with_camp(() => {
    window = open_window()
    _ = press(window, add_kettle + "aToas")
    write_file("camp.json", example)
    screen = left_alone(window)
    expect screen.contains("New appliance") and screen.contains("Toas")
    expect added_names("power-plan-rescue-1.json") == ["Kettle"]

    _ = press(window, "ter\r800\r\r\r")
    expect added_names("power-plan-rescue-1.json") == ["Kettle", "Toaster"]
    expect read_file("power-plan-rescue-2.json") is none
  })
}

test "an idle window says why it can't read the plan's file, and writes nothing" {
  with_camp(() => {
    window = open_window()
    remove_file("camp.json")
    main_host().edit_disk((edit disk) => { disk.folders["camp.json"] = true })
    problem = `Can't tell whether the plan's file has changed: "camp.json": it's a folder`
    expect left_alone(window).contains(problem)
    expect press(window, "3w").words().list().join(" ").contains("Not written. {problem}")
    _ = press(window, "q")
    expect window.wait_for_exit(1s) == 0 and read_file("power-checklists.txt") is none
    expect read_file("power-plan-rescue-1.json") is none
  })
}

test "a redo is saved at once" {
  with_camp(() => {
    window = open_window()
    _ = press(window, add_kettle)
    saved = read_file("camp.json")
    _ = press(window, "z")
    expect added_names("camp.json").is_empty()
    _ = press(window, "y")
    expect read_file("camp.json") == saved
  })
}

test "the smallest window shows the selected row, the failures, NOT SAVED and the rescue file" {
  with_camp(() => {
    window = open_window()
    window.resize(30, 14)
    _ = press(window, add_kettle)
    write_file("camp.json", example)
    wait(4s)
    screen = press(window, "\x1b[H" + "\x1b[B".repeat(8), 30, 14)
    expect screen.contains("power-plan-rescue-1.json") and screen.contains("NOT SAVED")
    expect screen.contains("├ Coffee urn") and screen.contains("2 generators fail")
  })
}

type Tampering = reformat | cut(u8) | remove | put_back
type Tamperings = List<(Tampering, Bool)> where it.size <= 4

test "whatever happens to its file, an idle window tells, touches nothing and prints only that" (
  tamperings: Tamperings,
) {
  set_time_limit(120s)
  with_camp(() => {
    window = open_window()
    _ = press(window, "3")
    for (tampering, has_waited) in tamperings {
      match tampering {
        :reformat => write_file("camp.json", example.replace("\n", " "))
        :cut(size) => write_file("camp.json", example[..size])
        :remove => remove_file("camp.json")
        :put_back => write_file("camp.json", example)
      }

      left = read_file("camp.json")
      is_changed = tampering is not :put_back
      if has_waited {
        expect left_alone(window).contains("file has changed") == is_changed
      }

      remove_file("power-checklists.txt")
      expect press(window, "w").contains("Not written") == is_changed
      expect read_file("power-checklists.txt")
        == if is_changed { none } else { some(run_command("--print camp.json").stdout) }

      // The next key takes the notice away.
      expect press(window, "3").contains("file has changed") == is_changed
      expect read_file("camp.json") == left and read_file("power-plan-rescue-1.json") is none
    }

    _ = press(window, "q")
    expect window.wait_for_exit(1s) == 0
  })
}

type Window = Int where 0 <= it <= 1
type Number = Int where 1 <= it <= 3

type Event =
  | add(Window)
  | undo(Window)
  | overwrite_plan
  | restore_old_plan
  | remove_plan
  | overwrite_rescue(Number)
  | remove_rescue(Number)
  | fill_disk
  | free_disk

type Events = List<Event> where it.size <= 8
type Ending = killed | closed(is_at_once: Bool) | quit(is_at_once: Bool) | power_cut

// Returns the file that the screen says has the work, or none if it says that no file has.
fn promised_file(screen: Str) -> Path? {
  if not screen.contains("NOT SAVED") { return "camp.json" }
  if screen.contains("no rescue copy") { return none }
  (_, rest) = screen.cut_text("power-plan-rescue-")
  number = (rest else "").cut('.').0.to_int() else panic("it doesn't say where the work is")
  "./power-plan-rescue-{number}.json"
}

// Whether the plan's file or some rescue file has the camp with just these names added.
fn is_on_disk(added: [Text]) -> Bool {
  List
    .filled_by(9, at => if at == 0 { "camp.json" } else { "power-plan-rescue-{at}.json" })
    .any(name => {
      names = saved_names("./{name}") catch _ { return false }
      names.size >= 16 and names[16..] == added
    })
}

test "whatever stops a save or spoils a file, no work is lost and nobody else's file is replaced" (
  events: Events,
  ending: Ending,
) {
  set_time_limit(120s)
  with_camp(() => {
    windows = [open_window(), open_window()]
    var added: List<List<Text>> = [[], []], theirs = Map<Text, Text>(), is_full = false
    var has_changed = [false, false]
    for step, event in events {
      match event {
        :add(at) | :undo(at) => {
          keys = if event is :add(_) {
            added[at].push("New{step}")
            "aNew{step}\r100\r\r\r"
          } else {
            _ = added[at].pop() else continue
            "z"
          }

          has_changed[at] = true

          // The work is on the disk as soon as it's on the screen.
          if promised_file(press(windows[at], keys)) is some(file) {
            expect added_names(file) == added[at]
          } else {
            expect is_full
          }
        }
        :overwrite_plan | :restore_old_plan | :overwrite_rescue(_) if is_full => {}
        :overwrite_plan => {
          theirs["camp.json"] = "theirs"
          write_file("camp.json", "theirs")
        }
        :restore_old_plan => {
          // A window that has never saved may still replace this.
          _ = theirs.swap_remove("camp.json")
          write_file("camp.json", example)
        }
        :remove_plan => {
          _ = theirs.swap_remove("camp.json")
          remove_file("camp.json")
        }
        :overwrite_rescue(number) => {
          theirs["power-plan-rescue-{number}.json"] = "theirs"
          write_file("power-plan-rescue-{number}.json", "theirs")
        }
        :remove_rescue(number) => {
          _ = theirs.swap_remove("power-plan-rescue-{number}.json")
          remove_file("power-plan-rescue-{number}.json")
        }
        :fill_disk | :free_disk => {
          is_full = event is :fill_disk
          set_disk_fault(if is_full { :full } else { :ok }, optional: true)
        }
      }
    }

    // With no key pressed, a rescue that failed is made, and a file that was spoiled is noticed.
    set_disk_fault(:ok)
    has_waited = ending is not :closed(true) | :quit(true)
    if has_waited { wait(3s) }
    screens = windows.map(window => press(window, ""))
    for window in windows {
      match ending {
        :killed => window.signal(:kill)
        :closed(_) => window.signal(:hup)
        :quit(_) => window.type_text("q")
        :power_cut => power_loss()
      }
    }

    wait(1s)
    expect theirs.all((name, text) => read_file(name) == text)
    for at, screen in screens {
      if has_changed[at] {
        expect is_on_disk(added[at])
        if has_waited {
          expect promised_file(screen) is some(file) and added_names(file) == added[at]
        }
      } else {
        expect not screen.contains("NOT SAVED")
      }
    }
  })
}
