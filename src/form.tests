import ./model { Kitchen, with_locks }
import ./samples { cord, generator, optional }

fn draw_of(typed: Str) -> Item {
  Form { subject: :appliance, name: " Fan ", running: typed }.item()
}

test "watts can be typed as they are on a label" {
  expect draw_of(each("1800", " 1,800 W", "1800w", "15A 120V", "7.5 a 240 v"))
    == optional("Fan", 1800)
  expect draw_of("9999999") == optional("Fan", max_watts)
  expect draw_of("6.501A 120V") == optional("Fan", 781) and draw_of("0") == optional("Fan", 0)
}

test "anything that could be misread is refused" {
  typed = each(
    "",
    "-5",
    "1.5",
    "1,5",
    "1,80",
    "1.8kW",
    "15A",
    "-1A 120V",
    "-0.001A 120V",
    "1.0001A 120V",
    "1,5A 230V",
    "1 800",
    "a",
    "10000000",
    "99999999999999999999",
    "9999999999A 9999999999V",
  )
  expect draw_of(typed) fails Mistake { field: :running, .. }
}

test "a draw is rounded up, and a rating down" {
  expect draw_of("1.3A 115V") == optional("Fan", 150)
  expect Form { subject: :cord, name: "C", running: "1.3A 115V", outlets: "3" }.item()
    == cord("C", 149)
}

test "every field rounds the cautious way, however small or large the fraction" {
  (typed, below, above) = each(
    ("1.3A 115V", 149, 150),
    ("0.001A 1V", 0, 1),
    ("0.999A 1V", 0, 1),
    ("12.5A 120V", 1500, 1500),
    ("9999998.999A 1V", max_watts - 1, max_watts),
  )
  form = Form { subject: :generator, name: "X", running: typed, surge: typed, outlets: "4" }
  expect form.item() == generator("X", below, below)
  expect Form { ..form, surge: "" }.item() == generator("X", below, below)
  expect Form { ..form, subject: :cord }.item() == cord("X", below, outlets: 4)
  expect Form { ..form, subject: :appliance }.item() == optional("X", above, surge: above)
}

type Milliamps = Int where 0 <= it <= 99_999
type Volts = Int where 1 <= it <= 600

test "amps and volts are multiplied exactly" (milliamps: Milliamps, volts: Volts) {
  expect read_milliwatts("{milliamps / 1000}.{(milliamps % 1000).zero_pad(3)}A {volts}V")
    == milliamps * volts
}

// Returns every text of at most this many of these keys.
fn spellings(keys: Str, most: Int) -> List<Text> {
  if most == 0 { return [""] }
  shorter = spellings(keys, most - 1)
  [""] + keys.char_list().flat_map(key => shorter.map(rest => "{key}{rest}"))
}

// Reads digits with at most one point as a person would, in thousandths.
fn plain_thousandths(typed: Str) -> Int? {
  (whole, fraction) = typed.cut('.')
  if typed is "" | "." { return none }
  digits = whole + (fraction else "").pad_end(3, '0')
  if digits.bytes.all(key => key.is_digit()) { digits.to_int() } else { none }
}

test "amps and volts are read just when they're a plain number and a whole one from 1 up" {
  for amps in spellings("019.eE,x", 4) {
    for volts in spellings("02.e-", 2) {
      is_whole = volts.bytes.all(key => key.is_digit())
      expected: i128? = match (plain_thousandths(amps), volts.to_int()) {
        (some(milliamps), some(number)) if is_whole and number >= 1 => i128(milliamps * number)
        else => none
      }

      typed = "{amps}A {volts}V"
      expect (typed, read_milliwatts(typed)) == (typed, expected)
    }
  }
}

test "lowering a generator's running watts leaves no allowance for surges that wasn't entered" {
  expect Form { ..Form.of(generator("G", 2000, 2000), 0), running: "1500" }.item()
    == generator("G", 1500, 1500)
}

test "a generator with no starting rating gets no extra for surges" {
  form = Form { subject: :generator, name: "G", running: "2000", outlets: "4" }
  expect form.item() == generator("G", 2000, 2000)
  expect Form { ..form, surge: "1999" }.item() fails Mistake { field: :surge, .. }
  expect Form { ..form, outlets: each("", "0", "-1") }.item() fails Mistake { field: :outlets, .. }
  expect Form { ..form, name: " " }.item() fails Mistake { field: :name, .. }
}

test "opening an item and saving it changes nothing" (random: Kitchen, locks: Int) {
  for at, row in with_locks(random.plan(), locks).rows {
    expect Form.of(row.item, at).item() == row.item
  }
}

test "whatever is typed is either read or explained" (form: Form) {
  item = form.item() catch mistake {
    expect not mistake.message.is_empty()
    return
  }

  expect Form.of(item, 0).item() == item
}
