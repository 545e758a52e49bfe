// powerplan [FILE] [--print]
//
// Plans the power for a field kitchen, on the terminal.
import cli
import io
import screen_io { ScreenIo }
import system
import terminal
import extra/term_ui as ui
import ./app { App, Notice }
import ./checklist
import ./plan { Plan }
import ./plan_file { Failure, PlanFile }
import ./rescue { Rescue }
import ./view { Warning }

// Plans a field kitchen's generators, cords and appliances, and the order to switch them on in.
data Options {
  file: cli.File?,  // where the plan is kept (default: power-plan.json)
  print: Bool,      // print each generator's checklist, and exit
}

Options is cli.Cli { file as "FILE" }

// The plan's file is only written by the save that first looks for someone else's changes, and
// that has a rescue to fall back on.
claim never uses files except [
  PlanFile.read,
  PlanFile.is_intact,
  State.save,
  Rescue.write,
  write_checklists,
]

// How long the program has to finish after a signal such as SIGTERM.
const time_to_stop = 5s

// A change to the plan's file has to be noticed within 4 seconds.
const look_interval = 2s

const save_retry_interval = 3s

type State {
  app: App,
  file: PlanFile,
  rescue: Rescue = Rescue.new(),
  // This is set for as long as the latest save has failed.
  unsaved: Unsaved? = none,
  // Why the plan is out of date, in a window that has no work of its own to save.
  staleness: Text? = none,
}

// `rescue_name` is the file that `plan` went to instead, if one could be written.
data Unsaved { reason: Text, plan: Frozen<Plan>, rescue_name: Text? }

fn Unsaved.whereabouts(self) -> Text {
  name = @rescue_name else return "There's no rescue copy either."
  "Your work is in {name}"
}

// Makes sure that the lead's work is in a file. A window with no work of its own writes nothing.
fn State.save(edit self, path: Path) {
  claim (PlanFile.save called) == (old self).app.has_changed

  // A save that fails, for any reason, is followed by a rescue.
  claim after PlanFile.save failed _ { Rescue.write called }
  claim never uses files except [PlanFile.save, Rescue.write]

  if not @app.has_changed { return }
  (@unsaved, @staleness) = (none, none)
  @file.save(path, @app.plan.value) catch e {
    rescue_name = @rescue.write(path, @app.plan.value)
    @unsaved = Unsaved { reason: e.message, plan: @app.plan, rescue_name }
  }
}

// Returns why the file can't be taken for this window's plan, or none if it can.
fn staleness(file: PlanFile, path: Path) -> Text? {
  is_intact = file.is_intact(path) catch e {
    return "Can't tell whether the plan's file has changed: {e.message}"
  }

  if is_intact { none } else { "The plan's file has changed." }
}

// Notices whatever has happened to the plan's file.
fn State.look(edit self, path: Path) {
  if @app.has_changed { @save(path) } else { @staleness = staleness(@file, path) }
}

// Saves each change at once, and a timer checks that it stays saved. After a failure the work goes
// on in the rescue file, and a timer tries the save again.
fn autosave(path: Path, edit state: State) {
  if state.unsaved is none {
    if ui.every("look", look_interval) or state.app.plan.value != state.file.plan {
      state.look(path)
    }
  } else if ui.every("save", save_retry_interval) {
    state.save(path)
  } else if edit state.unsaved is some(unsaved) and unsaved.plan != state.app.plan {
    unsaved.plan = state.app.plan
    unsaved.rescue_name = state.rescue.write(path, state.app.plan.value)

    // With no rescue copy, a change can't wait for the timer.
    if unsaved.rescue_name is none { state.save(path) }
  }
}

fn State.warning(self) -> Warning? {
  if @unsaved is some(unsaved) {
    return Warning { problem: "NOT SAVED: {unsaved.reason}", outcome: unsaved.whereabouts() }
  }

  Warning { problem: try @staleness, outcome: "Quit, and open it again." }
}

// Returns what to tell the lead.
fn write_checklists(file: PlanFile, plan_path: Path, plan: Plan) -> Text {
  // The plan's file has just been found as this window last read or saved it.
  claim before io.save(_, _) { last PlanFile.is_intact(path: plan_path) returned true }

  // The checklists never replace the plan.
  claim before io.save(target, _) { last io.is_same_file(plan_path, target) returned false }
  claim never uses files except [PlanFile.is_intact, io.is_same_file, io.save]

  if staleness(file, plan_path) is some(reason) { return "Not written. {reason}" }
  {
    if io.is_same_file(plan_path, "power-checklists.txt") {
      return "Not written: that's the plan's own file."
    }

    io.save("power-checklists.txt", checklist.document(plan))
  } catch e {
    return "Not written: {e}"
  }

  "Wrote power-checklists.txt, with a sheet for each generator."
}

fn print_checklists(path: Path) -> u8 {
  claim never uses files except [PlanFile.read]

  file = PlanFile.read(path) else fail Failure { message: "there's no plan at {path.display()}" }
  io.write_stdout(checklist.document(file.plan)) catch e {
    fail Failure { message: "output was lost: {e}" }
  }

  0
}

fn edit_on_screen(path: Path) -> u8 {
  // However the screen ends, a save comes after it.
  claim after terminal.full_screen returned _ { State.save called }
  claim after terminal.full_screen failed _ { State.save called }

  file = PlanFile.read(path) else PlanFile.empty()
  var state = State { app: App.new(file.plan), file }
  (ending, received) = terminal.full_screen(time_to_stop, screen => with ScreenIo = screen.io() {
    ui.run(edit state, (edit draft, edit provider) => with ui.View = edit provider {
      view.show(edit draft.app, draft.warning())
      autosave(path, edit draft)
      if replace(edit draft.app.wants_checklists, false) {
        draft.app.notice = Notice { text: write_checklists(draft.file, path, draft.app.plan.value) }
        draft.look(path)
      }
    })
  }) catch e {
    state.save(path)
    fail Failure { message: "can't use the terminal: {e}" }
  }

  // If a signal stopped the program, it exits by that signal once main has returned.
  if received is some(signal) { Signals.exit_with_signal(signal) }

  state.save(path)
  if state.unsaved is some(unsaved) {
    Console.print(plan_file.encode(state.app.plan.value))
    fail Failure {
      message: "can't save the plan, so it's printed above: {unsaved.reason}. {unsaved.whereabouts()}",
    }
  }

  match ending {
    :quit => 0
    :interrupted => 130  // as a shell reports Ctrl-C
  }
}

fn main() -> u8 {
  options = cli.read<Options>("powerplan") catch e { return cli.report(e) }
  path: Path = if options.file is some(file) { file.path() } else { "power-plan.json" }
  (if options.print { print_checklists(path) } else { edit_on_screen(path) }) catch failure {
    io.report(1, "powerplan: {system.unquoted_line(failure.message)}")
  }
}
