// Times `r` in the built program, PROGRAM, on the largest plans that it has to answer in 2 seconds.
// The lines have outlets and power to spare, so the search can rule out no wiring early.
import exec
import io
import net
import settings
import tasks
import extra/tui

fn row(name: Str, depth: Int, kind: Str) -> Text {
  `{"depth":` + "{depth}" + `,"turn":0,"item":{"name":"` + name + `","kind":{` + kind + "}}}"
}

// The lines are one generator and a chain of cords, and the appliances have no power. The locked
// ones are extra, and are on the last cord.
fn plan(lines: Int, appliances: Int, locked: Int) -> Text {
  spare = `"outlets":100,"rating":9999999`
  var rows: List<Text> = [row("G", 0, `"type":"generator","surge_rating":9999999,` + spare)]
  for depth in 1..lines { rows.push(row("C{depth}", depth, `"type":"cord",` + spare)) }
  for number in 0..locked {
    draw = `"running":100,"surge":50,"is_locked":true`
    rows.push(row("L{number}", lines, `"type":"appliance","is_essential":false,` + draw))
  }

  for number in 0..appliances {
    draw = "\"running\":{100 + number},\"surge\":{number * 37 % 900}"
    rows.push(row("A{number}", 0, `"type":"appliance","is_essential":false,` + draw))
  }

  `{"rows":[` + rows.join(",") + "]}"
}

fn wait_for(terminal: net.Conn, edit screen: tui.Pane, text: Str) {
  while not screen.frame(0).text().contains(text) {
    output = tasks.limit_waits(10s, () => terminal.next()) catch _ { none }
    _ = screen.push(output else panic("it didn't show {text}, but {screen.frame(0).text()}"))
  }
}

fn time_rewiring(lines: Int, appliances: Int, locked: Int = 0) {
  io.save("power-plan.json", plan(lines, appliances, locked))
  program = settings.program("PROGRAM") else panic("PROGRAM isn't set")
  options = exec.Start {
    input: :terminal,
    output: :terminal,
    rows: 24,
    columns: 80,
    input_permit: exec.any_input(),
  }

  :started(child) = exec.start(program, options) else panic("it didn't start")
  terminal = Exec.stream(child, :input) else panic("it has no terminal")
  var screen = tui.Pane.new(80, 24, 0)
  wait_for(terminal, edit screen, "r rewire")
  pressed = Clock.monotonic()
  terminal.add("r".bytes)
  wait_for(terminal, edit screen, "{appliances} plugs change")
  took = Clock.monotonic() - pressed
  Console.print("{appliances} appliances and {locked} locked ones on {lines} lines: {took}")
  if took > 2s { panic("r took {took}") }
  terminal.add("\rq".bytes)

  // Read to the end, since it can't end while the terminal's buffer is full.
  while tasks.limit_waits(10s, () => terminal.next()) is not none {}
  if not exec.wait_for_end(child) is :exited(0) { panic("it didn't end cleanly") }
}

fn main() {
  time_rewiring(lines: 40, appliances: 14)
  time_rewiring(lines: 40, appliances: 100)
  time_rewiring(lines: 40, appliances: 14, locked: 86)
  time_rewiring(lines: 40, appliances: 50, locked: 50)
}
