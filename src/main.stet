// powerplan [FILE] [--print]
//
// Plans the power for a field kitchen, on the terminal.
import cli
import io
import screen_io { ScreenIo }
import system
import terminal
import extra/term_ui as ui
import ./app { App, Notice }
import ./checklist
import ./plan { Plan }
import ./plan_file { Failure, PlanFile }
import ./rescue { Rescue }
import ./view
import ./warning { Unsaved, Warning }

// Plans a field kitchen's generators, cords and appliances, and the order to switch them on in.
data Options {
  file: cli.File?,  // where the plan is kept (default: power-plan.json)
  print: Bool,      // print each generator's checklist, and exit
}

Options is cli.Cli { file as "FILE" }

// The plan's file is only written by the save that first looks for someone else's changes, and
// that has a rescue to fall back on.
claim never uses files except [
  PlanFile.read,
  PlanFile.is_intact,
  State.save,
  Rescue.write,
  write_checklists,
]

// How long the program has to finish after a signal such as SIGTERM.
const time_to_stop = 5s

// A change to the plan's file has to be noticed within 4 seconds.
const look_interval = 2s

const save_retry_interval = 3s

// `warning` is what the latest look or save found wrong with the plan's file.
type State { app: App, file: PlanFile, rescue: Rescue = Rescue.new(), warning: Warning? = none }

// Makes sure that the lead's work is in a file. A window with no work of its own writes nothing.
fn State.save(edit self, path: Path) {
  claim (PlanFile.save called) == (old self).app.has_changed

  // A save that fails, for any reason, is followed by a rescue.
  claim after PlanFile.save failed _ { Rescue.write called }
  claim never uses files except [PlanFile.save, Rescue.write]

  if not @app.has_changed { return }
  @warning = none
  @file.save(path, @app.plan.value) catch e { _ = @write_rescue(path, e.message) }
}

// Rescues the plan that can't be saved for this reason. Returns whether a rescue file now has it.
fn State.write_rescue(edit self, path: Path, take reason: Text) -> Bool {
  rescue_name = @rescue.write(path, @app.plan.value)
  @warning = :not_saved(Unsaved { reason, plan: @app.plan, rescue_name })
  rescue_name is not none
}

// Returns why the file can't be taken for this window's plan, or none if it can.
fn check_file(file: PlanFile, path: Path) -> Warning? {
  is_intact = file.is_intact(path) catch e { return :unreadable(e.message) }
  if is_intact { none } else { :changed }
}

// Notices whatever has happened to the plan's file.
fn State.look(edit self, path: Path) {
  if @app.has_changed { @save(path) } else { @warning = check_file(@file, path) }
}

// Saves each change at once, and a timer checks that it stays saved. After a failure the work goes
// on in the rescue file, and a timer tries the save again.
fn State.autosave(edit self, path: Path) {
  some(:not_saved(unsaved)) = @warning else {
    if ui.every("look", look_interval) or @app.plan.value != @file.plan { @look(path) }
    return
  }

  if ui.every("save", save_retry_interval) {
    @save(path)
  } else if unsaved.plan != @app.plan {
    is_rescued = @write_rescue(path, unsaved.reason)

    // With no rescue copy, a change can't wait for the timer.
    if not is_rescued { @save(path) }
  }
}

// Returns what to tell the lead.
fn write_checklists(file: PlanFile, plan_path: Path, plan: Plan) -> Text {
  // The plan's file has just been found as this window last read or saved it.
  claim before io.save(_, _) { last PlanFile.is_intact(path: plan_path) returned true }

  // The checklists never replace the plan.
  claim before io.save(target, _) { last io.is_same_file(plan_path, target) returned false }
  claim never uses files except [PlanFile.is_intact, io.is_same_file, io.save]

  if check_file(file, plan_path) is some(found) { return "Not written. {found.problem()}" }
  {
    if io.is_same_file(plan_path, "power-checklists.txt") {
      return "Not written: that's the plan's own file."
    }

    io.save("power-checklists.txt", checklist.document(plan))
  } catch e {
    return "Not written: {e}"
  }

  "Wrote power-checklists.txt, with a sheet for each generator."
}

fn print_checklists(path: Path) -> u8 {
  claim never uses files except [PlanFile.read]

  file = PlanFile.read(path) else fail Failure { message: "there's no plan at {path.display()}" }
  io.write_stdout(checklist.document(file.plan)) catch e {
    fail Failure { message: "output was lost: {e}" }
  }

  0
}

fn edit_on_screen(path: Path) -> u8 {
  // However the screen ends, a save comes after it.
  claim after terminal.full_screen returned _ { State.save called }
  claim after terminal.full_screen failed _ { State.save called }

  file = PlanFile.read(path) else PlanFile.empty()
  var state = State { app: App.new(file.plan), file }
  (ending, received) = terminal.full_screen(time_to_stop, screen => with ScreenIo = screen.io() {
    ui.run(edit state, (edit draft, edit provider) => with ui.View = edit provider {
      view.show(edit draft.app, draft.warning)
      draft.autosave(path)
      if replace(edit draft.app.wants_checklists, false) {
        draft.app.notice = Notice { text: write_checklists(draft.file, path, draft.app.plan.value) }
        draft.look(path)
      }
    })
  }) catch e {
    state.save(path)
    fail Failure { message: "can't use the terminal: {e}" }
  }

  // If a signal stopped the program, it exits by that signal once main has returned.
  if received is some(signal) { Signals.exit_with_signal(signal) }

  state.save(path)
  if state.warning is some(warning) and warning is :not_saved(unsaved) {
    Console.print(plan_file.encode(state.app.plan.value))
    fail Failure {
      message: "can't save the plan, so it's printed above: {unsaved.reason}. {warning.outcome()}",
    }
  }

  match ending {
    :quit => 0
    :interrupted => 130  // as a shell reports Ctrl-C
  }
}

fn main() -> u8 {
  options = cli.read<Options>("powerplan") catch e { return cli.report(e) }
  path: Path = if options.file is some(file) { file.path() } else { "power-plan.json" }
  (if options.print { print_checklists(path) } else { edit_on_screen(path) }) catch failure {
    io.report(1, "powerplan: {system.unquoted_line(failure.message)}")
  }
}
