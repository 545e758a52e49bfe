// Times `r` in the built program, on the largest plans that it has to answer in 2 seconds.
// The lines have outlets and power to spare, so the search can rule out no wiring early.
import io
import ./built_program { Window }

fn row(name: Str, depth: Int, kind: Str) -> Text {
  `{"depth":` + "{depth}" + `,"turn":0,"item":{"name":"` + name + `","kind":{` + kind + "}}}"
}

// The lines are one generator and a chain of cords, and the appliances have no power. The locked
// ones are extra, and are on the last cord.
fn plan(lines: Int, appliances: Int, locked: Int) -> Text {
  spare = `"outlets":100,"rating":9999999`
  var rows: List<Text> = [row("G", 0, `"type":"generator","surge_rating":9999999,` + spare)]
  for depth in 1..lines { rows.push(row("C{depth}", depth, `"type":"cord",` + spare)) }
  for number in 0..locked {
    draw = `"running":100,"surge":50,"is_locked":true`
    rows.push(row("L{number}", lines, `"type":"appliance","is_essential":false,` + draw))
  }

  for number in 0..appliances {
    draw = "\"running\":{100 + number},\"surge\":{number * 37 % 900}"
    rows.push(row("A{number}", 0, `"type":"appliance","is_essential":false,` + draw))
  }

  `{"rows":[` + rows.join(",") + "]}"
}

fn time_rewiring(lines: Int, appliances: Int, locked: Int = 0) {
  io.save("power-plan.json", plan(lines, appliances, locked))
  var window = Window.open()
  window.wait_for("r rewire")
  pressed = Clock.monotonic()
  window.press("r")
  window.wait_for("{appliances} plugs change")
  took = Clock.monotonic() - pressed
  Console.print("{appliances} appliances and {locked} locked ones on {lines} lines: {took}")
  if took > 2s { panic("r took {took}") }
  window.press("\r")
  window.quit()
}

fn main() {
  time_rewiring(lines: 40, appliances: 14)
  time_rewiring(lines: 40, appliances: 100)
  time_rewiring(lines: 40, appliances: 14, locked: 86)
  time_rewiring(lines: 40, appliances: 50, locked: 50)
}
