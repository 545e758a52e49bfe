// Short ways to write items and plans in tests.
import ./item { Appliance, Cord, Generator, Item, Outlets, Watts }
import ./plan { Plan, Row }
import ./warning { Unsaved, Warning }

pub fn generator(name: Str, rating: Watts, surge_rating: Watts, outlets: Outlets = 4) -> Item {
  Item { name, kind: :generator(Generator { rating, surge_rating, outlets }) }
}

pub fn cord(name: Str, rating: Watts, outlets: Outlets = 3) -> Item {
  Item { name, kind: :cord(Cord { rating, outlets }) }
}

pub fn essential(name: Str, running: Watts, surge: Watts = 0) -> Item {
  Item { name, kind: :appliance(Appliance { running, surge, is_essential: true }) }
}

pub fn optional(name: Str, running: Watts, surge: Watts = 0) -> Item {
  Item { name, kind: :appliance(Appliance { running, surge, is_essential: false }) }
}

pub fn locked(take item: Item) -> Item {
  :appliance(appliance) = item.kind else panic("only an appliance has a lock")
  Item { ..item, kind: :appliance(Appliance { ..appliance, is_locked: true }) }
}

// Makes a plan from depths and items. The appliances start in the order that they're listed.
pub fn outline(entries: [(Size, Item)]) -> Plan {
  Plan.of(List.filled_by(entries.size, at => Row {
    item: entries[at].1,
    depth: entries[at].0,
    turn: at,
  }))
}

// The fridge's surge overloads the orange cord, unless the fridge starts before the urn.
pub fn kitchen() -> Plan {
  outline([
    (0, generator("Honda", 3000, 3500)),
    (1, cord("Orange cord", 1800)),
    (2, optional("Urn", 1000)),
    (2, cord("Strip", 1500, outlets: 2)),
    (3, essential("Fridge", 200, surge: 1200)),
    (1, essential("Lights", 300)),
    (0, generator("Yamaha", 2000, 2000, outlets: 1)),
    (0, cord("Spare cord", 1200)),
    (1, optional("Radio", 20)),
    (0, essential("Freezer", 300, surge: 1500)),
  ])
}

// The kitchen with one more appliance, which has this name and no power.
pub fn kitchen_with(name: Str) -> Plan {
  var plan = kitchen()
  _ = plan.add(optional(name, 60))
  plan
}

pub fn two_appliances(first: Str, second: Str) -> Plan {
  outline([(0, optional(first, 200)), (0, optional(second, 200))])
}

pub fn radio_on_big() -> Plan {
  outline([
    (0, generator("Big", 3000, 3500, outlets: 1)),
    (1, optional("Radio", 20)),
    (0, generator("Small", 1000, 1200, outlets: 1)),
    (0, essential("Pump", 750, surge: 1000)),
  ])
}

// The fridge alone is too much for the cord, so everything has to come off it.
pub fn crowded_cord() -> Plan {
  names = [
    "Coffee urn",
    "Soup warmer",
    "Rice cooker",
    "Phone chargers",
    "Dining tent fan",
    "Microwave oven",
    "Stand mixer",
    "Hot holding cabinet",
    "String lights",
    "Electric griddle",
    "Radio",
    "Food processor",
  ]
  outline(
    [(0, generator("Red Honda", 3000, 3500)), (1, cord("Orange cord", 1800, outlets: 13))]
      + names.map(name => (Size(2), optional(name, 300)))
      + [(2, essential("Insulin fridge", 200, surge: 1700))]
  )
}

pub type NameWords = Int where 0 <= it <= 6

pub fn with_longer_names(plan: Plan, words: NameWords) -> Plan {
  tail = [" by", " the", " 冷蔵庫", " north", " dishwashing", " tent"][..words].join("")
  var rows = copy plan.rows
  for edit row in rows { row.item.name = row.item.name + tail }
  Plan.of(rows)
}

// The warning after a failed save. No screen shows its plan.
pub fn not_saved(reason: Str, take rescue_name: Text?) -> Warning {
  :not_saved(Unsaved { reason, plan: Frozen.of(Plan.empty()), rescue_name })
}
