// What the lead has typed about one item, and how that's read.
import unicode
import ./item { Appliance, Cord, Generator, Item, Kind, Name, Outlets, Watts, is_name, max_watts }

pub type Subject = generator | cord | appliance
pub type Field = name | running | surge | outlets

pub data Form {
  subject: Subject,
  // The row that's being changed, or none for a new item.
  row: Size? = none,
  name: Text = "",
  running: Text = "",
  surge: Text = "",
  outlets: Text = "",
  is_essential: Bool = false,
  // The form doesn't show this, and only hands it on.
  is_locked: Bool = false,
  // Why it was last refused.
  complaint: Text = "",
}

pub data Mistake { field: Field, message: Text }

pub fn Form.of(item: Item, row: Size) -> Form {
  match item.kind {
    :generator(generator) => Form {
      subject: :generator,
      row,
      name: item.name,
      running: "{generator.rating}",
      // Blank follows the running rating, so lowering that can't leave a stale allowance for
      // surges.
      surge: if generator.surge_rating > generator.rating {
        "{generator.surge_rating}"
      } else {
        ""
      },
      outlets: "{generator.outlets}",
    }
    :cord(cord) => Form {
      subject: :cord,
      row,
      name: item.name,
      running: "{cord.rating}",
      outlets: "{cord.outlets}",
    }
    :appliance(appliance) => Form {
      subject: :appliance,
      row,
      name: item.name,
      running: "{appliance.running}",
      surge: if appliance.surge > 0 { "{appliance.surge}" } else { "" },
      is_essential: appliance.is_essential,
      is_locked: appliance.is_locked,
    }
  }
}

pub fn Form.typed(self, field: Field) -> edit Text {
  match field {
    :name => @name
    :running => @running
    :surge => @surge
    :outlets => @outlets
  }
}

// A rating is never more than what was typed, and is less by under a watt.
spec fn is_rounded_down(watts: Int, milliwatts: i128?) -> Bool {
  milliwatts is some(exact) and watts * 1000 <= exact < (watts + 1) * 1000
}

// A draw is never less than what was typed, and is more by under a watt.
spec fn is_rounded_up(watts: Int, milliwatts: i128?) -> Bool {
  milliwatts is some(exact) and (watts - 1) * 1000 < exact <= watts * 1000
}

// Fractions of a watt go the cautious way: down for a rating, and up for a draw.
pub fn Form.item(self) -> Item {
  claim if succeeds {
    match result.kind {
      :generator(entered) => @subject is :generator
        and is_rounded_down(entered.rating, read_milliwatts(@running))
        and if @surge.is_blank() {
          entered.surge_rating == entered.rating
        } else {
          is_rounded_down(entered.surge_rating, read_milliwatts(@surge))
        }
      :cord(entered) =>
        @subject is :cord and is_rounded_down(entered.rating, read_milliwatts(@running))
      :appliance(entered) => @subject is :appliance
        and entered.is_essential == @is_essential
        and entered.is_locked == @is_locked
        and is_rounded_up(entered.running, read_milliwatts(@running))
        and if @surge.is_blank() {
          entered.surge == 0
        } else {
          is_rounded_up(entered.surge, read_milliwatts(@surge))
        }
    }
  }

  name = unicode.trim(@name)
  if not is_name(name) {
    fail Mistake { field: :name, message: "Give it a name, in plain text." }
  }

  kind: Kind = match @subject {
    :generator => {
      rating = read_watts(@running, :running, :floor)
      surge_rating = if @surge.is_blank() { rating } else { read_watts(@surge, :surge, :floor) }
      if surge_rating < rating {
        fail Mistake { field: :surge, message: "Starting watts can't be below running watts." }
      }

      :generator(Generator { rating, surge_rating, outlets: read_outlets(@outlets) })
    }
    :cord => :cord(Cord {
      rating: read_watts(@running, :running, :floor),
      outlets: read_outlets(@outlets),
    })
    :appliance => :appliance(Appliance {
      running: read_watts(@running, :running, :ceil),
      surge: if @surge.is_blank() { 0 } else { read_watts(@surge, :surge, :ceil) },
      is_essential: @is_essential,
      is_locked: @is_locked,
    })
  }

  Item { name, kind }
}

fn read_outlets(typed: Str) -> Outlets {
  count = typed.trim().parse_digits(10).map(number => Outlets.of(number)) else none
  count else fail Mistake { field: :outlets, message: "Enter how many outlets it has, from 1 up." }
}

type Rounding = floor | ceil
type Amps = Decimal(3)

fn read_watts(typed: Str, field: Field, rounding: Rounding) -> Watts {
  milliwatts = read_milliwatts(typed) else fail Mistake {
    field,
    message: "Enter whole watts, like 1800, or amps and volts, like 6.5A 120V.",
  }

  rounded = match rounding {
    :floor => milliwatts / 1000
    :ceil => (milliwatts + 999) / 1000
  }

  Watts.of(rounded) else fail Mistake { field, message: "The most is {max_watts.with_commas()} W." }
}

// Returns the exact amount, before any rounding.
fn read_milliwatts(typed: Str) -> i128? {
  text = typed.trim().lower_ascii()
  if text.contains("a") {
    i128(try amps_times_volts(text))
  } else {
    i128(try whole_watts(text)) * 1000
  }
}

// A comma has to mark thousands, since "1,5" is one and a half in much of the world.
fn whole_watts(text: Str) -> Int? {
  digits = text.trim_suffix("w").trim()
  number = try Int.of(try digits.replace(",", "").parse_digits(10))
  if digits.contains(",") and digits != number.with_commas() { none } else { number }
}

// Returns milliwatts. No label has 0 volts or an exponent, so each is a slip. Amps.read would take
// an exponent.
fn amps_times_volts(text: Str) -> Int? {
  (before, after) = text.cut('a')
  amps = try Amps.read(before.trim())
  volts = try Int.of(try (try (try after).strip_suffix("v")).trim().parse_digits(10))
  if amps.units < 0 or before.contains("e") or volts == 0 { return none }
  amps.units.checked_mul(volts)
}
