// The things that a kitchen arrives with, and the ratings on their labels.
import json { Json }
import unicode

// No portable equipment comes near this. It keeps sums far from overflowing.
pub const max_watts = 9_999_999

pub type Watts = Int where 0 <= it <= max_watts
pub type Outlets = Int where it >= 1, "must be at least 1"
pub type Name = Text where is_name(it), "can't be blank or have control characters"

pub data Item { name: Name, kind: Kind }
pub type Kind = generator(Generator) | cord(Cord) | appliance(Appliance)

pub Kind is Json { tag = :member("type") }

// `surge_rating` is the total that it can deliver for a moment, sold as "starting watts".
pub data Generator { rating: Watts, surge_rating: Watts, outlets: Outlets }
  where rating <= surge_rating, "the starting rating can't be below the running one"

pub data Cord { rating: Watts, outlets: Outlets }

// `surge` is the brief extra draw, on top of `running`, when its motor starts. If it's locked,
// only the lead may change its plug.
pub data Appliance { running: Watts, surge: Watts, is_essential: Bool, is_locked: Bool = false }

// Names go on printed checklists, so they can't have characters that a printer would obey.
pub fn is_name(text: Str) -> Bool {
  not unicode.trim(text).is_empty()
    and text.chars.all(char => char >= ' ' and not char.is_unsafe_to_print())
}

// Unicode counts this as a symbol, but it prints as a space.
const braille_blank = '\u{2800}'

// Returns what a reader sees of a name: no case, nothing invisible, and one space between words.
pub fn appearance(name: Str) -> Text {
  var visible = ""
  for char in name.chars {
    if unicode.is_default_ignorable(char) or unicode.category(char) is :format { continue }
    visible.push_char(if char == braille_blank { ' ' } else { char })
  }

  unicode.name_key(unicode.words(visible).join(" "))
}

pub fn Item.is_essential(self) -> Bool { @kind is :appliance(appliance) and appliance.is_essential }

pub fn Item.is_locked(self) -> Bool { @kind is :appliance(appliance) and appliance.is_locked }

pub fn Item.outlets(self) -> Int {
  match @kind {
    :generator(generator) => generator.outlets
    :cord(cord) => cord.outlets
    :appliance(_) => 0
  }
}

expect is_name("Frigo nº 2") and not is_name("") and not is_name(" \u{a0}")
expect not is_name("a\nb") and not is_name("a\tb") and not is_name("\x1b[2J")
expect not is_name("a\x0cb") and not is_name("a\x7f") and not is_name("a\u{9b}2J")
