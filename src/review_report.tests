import ./model {
  Camp, appliance_at, generator_rows, order_below, reading, tripped, tripped_by_restart,
}
import ./samples { cord, essential, generator, kitchen, optional, outline }

fn said(plan: Plan) -> List<Text> {
  findings(plan, Review.of(plan, 0)).map(finding => finding.text)
}

test "a wrong order comes with the right one, and then with a caution about restarts" {
  var plan = kitchen()
  expect said(plan) == [
    "A better order would pass: Fridge, Urn, Lights.",
    "Orange cord reaches 2,400 W as Fridge starts, and is rated for 1,800 W.",
  ]
  Review.of(plan, 0).apply(edit plan)
  expect said(plan) == [
    "Every surge fits in this order.",
    "If Fridge restarts with everything on, Orange cord reaches 2,400 W, and is rated for 1,800 W.",
  ]
}

test "an order that passes is still offered more headroom" {
  plan = outline([
    (0, generator("G", 5000, 5000)),
    (1, optional("Urn", 1000)),
    (1, essential("Fridge", 200, surge: 1200)),
  ])
  expect said(plan)[1] == "A better order lowers the peak on G from 2,400 W to 1,400 W."
}

test "an offer is described by the line that it helps most" {
  plan = outline([
    (0, generator("G", 5000, 5000)),
    (1, cord("C", 3000)),
    (2, optional("Urn", 1000)),
    (2, essential("Fridge", 200, surge: 1200)),
    (1, optional("Oven", 1100)),
  ])
  expect said(plan)[1] == "A better order lowers the peak on C from 2,400 W to 1,400 W."
}

test "a running overload is compared with the running rating" {
  plan = outline([(0, generator("G", 1000, 1500)), (1, optional("Urn", 1001))])
  expect said(plan)
    == ["No order is enough. Unplug Urn.", "G carries 1,001 W, and is rated for 1,000 W."]
}

test "an overload names what to unplug, and the line" {
  plan = outline([
    (0, generator("G", 5000, 5000)),
    (1, cord("Thin", 1000)),
    (2, essential("Sterilizer", 1500)),
    (2, optional("Lamp", 10)),
  ])
  expect said(plan) == [
    "No order is enough. Unplug Lamp. "
      + "The essentials alone are too much, so unplug Sterilizer and find another outlet.",
    "Thin carries 1,510 W, and is rated for 1,000 W.",
  ]
}

test "a restart gets a caution from one watt over the rating" {
  over = each(0, 1)
  (supply, cord_rating, line) = each((1500, 5000, "G"), (5000, 1500, "C"))
  plan = outline([
    (0, generator("G", 1200, supply)),
    (1, cord("C", cord_rating)),
    (2, essential("Fridge", 200, surge: 800 + over)),
    (2, optional("Mixer", 500, surge: 100)),
  ])
  caution =
    "If Fridge restarts with everything on, {line} reaches 1,501 W, and is rated for 1,500 W."
  expect said(plan)[1..] == if over == 1 { [caution] } else { [] }
}

test "a surge is reported from one watt over, and a full line isn't blamed for its running load" {
  plan = outline([(0, generator("G", 1000, 1500)), (1, essential("Pump", 1000, surge: 501))])
  expect said(plan) == [
    "No order is enough. The essentials alone are too much, so unplug Pump and find another outlet.",
    "G reaches 1,501 W as Pump starts, and is rated for 1,500 W.",
  ]
}

// Returns the rows of the lines that the findings of this tone name.
fn lines_named(plan: Plan, top: Size, tone: Tone) -> Set<Size> {
  Set.of(
    findings(plan, Review.of(plan, top))
      .filter(finding => finding.tone == tone)
      .filter_map(finding => {
        plan.rows.find_where(
          row => row.item.kind is not :appliance(_) and finding.text.words().has(row.item.name)
        )
      })
  )
}

test "the findings name just the lines that trip, or that a restart would" (random: Camp) {
  plan = random.plan()
  for top in generator_rows(plan) {
    order = order_below(plan, top)
    over = tripped(plan, order)
    expect lines_named(plan, top, :bad) == over
    expect lines_named(plan, top, :caution)
      == if over.is_empty() { tripped_by_restart(plan, order) } else { Set() }
  }
}

test "each warning has its line's figures, and blames a motor that reaches them" (random: Camp) {
  plan = random.plan()
  for top in generator_rows(plan) {
    order = order_below(plan, top)
    texts = findings(plan, Review.of(plan, top)).map(finding => finding.text)
    over = tripped(plan, order)
    for at in if over.is_empty() { tripped_by_restart(plan, order) } else { copy over } {
      (name, now) = (plan.name(at), reading(plan, at, order))
      fed = order_below(plan, at)
      rated = "and is rated for {now.surge_rating.with_commas()} W."
      var truths = List<Text>(), running = 0
      for motor in fed {
        appliance = appliance_at(plan, motor)
        running += appliance.running
        if over.is_empty() {
          if fed.any(other => appliance_at(plan, other).surge > appliance.surge) { continue }
          peak = (now.running + appliance.surge).with_commas()
          truths.push(
            "If {plan.name(motor)} restarts with everything on, {name} reaches {peak} W, {rated}"
          )
        } else if now.running > now.rating {
          truths.push(
            "{name} carries {now.running.with_commas()} W, "
              + "and is rated for {now.rating.with_commas()} W."
          )
        } else if running + appliance.surge == now.peak {
          truths.push(
            "{name} reaches {now.peak.with_commas()} W as {plan.name(motor)} starts, {rated}"
          )
        }
      }

      expect truths.any(truth => texts.has(truth))
    }
  }
}
