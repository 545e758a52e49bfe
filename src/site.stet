// All of a plan's powered lines and all of its appliances, as numbers, for trying other wirings.
import ./item { Watts }
import ./line { Load, Role }
import ./plan { Plan }
import ./startup

// A cord or a generator that has power. `parent` is the supply that it's plugged into, and
// `outlets` leaves out those that cords have taken.
pub data Supply { row: Size, parent: Size?, rating: Watts, surge_rating: Watts, outlets: Int }

// Has the supply that each of a site's loads is plugged into, or none if it has no power.
pub type Wiring = List<Size?>

// `supplies` is in the outline's order, so each comes after its parent. `loads` has the largest
// surges first, so any of them that share a line are in their best order.
pub data Site { supplies: List<Supply>, loads: List<Load>, present: Wiring }

pub fn Site.of(plan: Plan) -> Site {
  var supplies = List<Supply>(), loads = List<Load>()
  var supply_at = List<Size?>(), plugged_into = List<Size?>()
  for row, entry in plan.rows {
    parent = plan.parent(row).map(above => supply_at[above]) else none
    supply_at.push(none)
    plugged_into.push(parent)
    match Role.of(entry.item, row) {
      :load(load) => loads.push(load)
      :line(_, _) if entry.item.kind is :cord(_) and parent is none => {}  // It has no power.
      :line(rating, surge_rating) => {
        if parent is some(above) { supplies[above].outlets -= 1 }
        supply_at[row] = supplies.size
        supplies.push(Supply { row, parent, rating, surge_rating, outlets: entry.item.outlets() })
      }
    }
  }

  ordered = startup.best_order(loads)
  Site { supplies, loads: ordered, present: ordered.map(load => plugged_into[load.row]) }
}

// Returns the loads whose plugs may change, in rising order.
pub fn Site.movable(self) -> List<Size> {
  List.filled_by(@loads.size, at => Size(at)).filter(at => not @loads[at].is_locked)
}

// What one supply has left for some guests, which are loads to be placed while the others stay.
// `limits` has, for each guest, the most that it and the guests before it here may draw running.
// `running` and `surge` are the total and the largest among the loads that stay.
pub data Room { outlets: Int, limits: List<Int>, running: Int = 0, surge: Int = 0 }

// Returns each supply's room. `guests` is in rising order, and `wiring` is only read for the rest.
pub fn Site.rooms(self, wiring: Wiring, guests: [Size]) -> List<Room> {
  var rooms = @supplies.map(supply => Room { outlets: supply.outlets, limits: [] })
  for at, load in @loads {
    if guests.has(at) {
      for line, edit room in rooms {
        room.limits.push(@supplies[line].surge_rating - room.running - load.surge)
      }

      continue
    }

    var above = wiring[at]
    if above is some(line) { rooms[line].outlets -= 1 }
    while above is some(line) {
      supply = @supplies[line]
      edit room = rooms[line]
      room.running += load.running
      room.surge = max(room.surge, load.surge)

      // This load starts on top of the guests so far.
      spare = supply.surge_rating - load.surge - room.running
      for edit limit in room.limits { limit = min(limit, spare) }
      above = supply.parent
    }
  }

  for line, edit room in rooms {
    for edit limit in room.limits { limit = min(limit, @supplies[line].rating - room.running) }
  }

  rooms
}

// A supply that would carry a load, as would all those above it.
pub data Carrier { supply: Size, has_free_outlet: Bool }

// Returns the supplies that would carry this load with the rest of a wiring that passes.
pub fn Site.carriers(self, wiring: Wiring, at: Size) -> List<Carrier> {
  var carries = List<Bool>(), found = List<Carrier>()
  for supply, room in @rooms(wiring, [at]) {
    is_fed = @supplies[supply].parent.map(above => carries[above]) else true
    carries.push(is_fed and @loads[at].running <= room.limits[0])
    if carries[supply] {
      found.push(Carrier { supply, has_free_outlet: room.outlets > 0 })
    }
  }

  found
}

// Whether no supply could start this load, even alone.
pub fn Site.is_too_big(self, at: Size) -> Bool {
  load = @loads[at]

  // A cord can't start what its generator can't.
  not @supplies.any(
    supply => supply.parent is none
      and load.running <= supply.rating
      and Int(load.running) + load.surge <= supply.surge_rating
  )
}
