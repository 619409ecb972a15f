// Counts the billable parts of a text, by the rules of 3GPP TS 23.038 and TS 23.040.
import json { Json }

// A part has to have room for a character that takes two units.
pub type PartSize = Int where it >= 2

// The units in a message of one part, and in each part of a longer one, which also has a header.
pub data Capacity { single: PartSize, multi: PartSize }
  where multi <= single, "multi can't be more than single"

pub data PartSizes {
  gsm: Capacity = Capacity { single: 160, multi: 153 },
  unicode: Capacity = Capacity { single: 70, multi: 67 },
}

pub PartSizes is Json

const gsm_basic: Set<Char> = Set.of(
  (
    "@£$¥èéùìòÇ\nØø\rÅåΔ_ΦΓΛΩΠΨΣΘΞÆæßÉ !\"#¤%&'()*+,-./0123456789:;<=>?"
      + "¡ABCDEFGHIJKLMNOPQRSTUVWXYZÄÖÑÜ§¿abcdefghijklmnopqrstuvwxyzäöñüà"
  ).char_list()
)

// Each of these is sent as an escape and a second unit.
const gsm_extended: Set<Char> = Set.of("\u{c}^\{}\\[~]|€".char_list())

// One character outside the GSM alphabet makes the whole text Unicode, which is sent as UTF-16.
pub fn count_parts(text: Str, sizes: PartSizes) -> Int {
  characters = text.char_list()
  if characters.all(c => gsm_basic.has(c) or gsm_extended.has(c)) {
    pack(characters.map(c => if gsm_extended.has(c) { 2 } else { 1 }), sizes.gsm)
  } else {
    pack(characters.map(c => if Int(c) > 0xffff { 2 } else { 1 }), sizes.unicode)
  }
}

// The units that one character takes.
type Width = Int where 1 <= it <= 2

// A character is never split between two parts.
fn pack(widths: [Width], capacity: Capacity) -> Int {
  claim (result == 1) == (widths.sum() <= capacity.single)

  // Several parts have room for the whole text, and each but the last wastes at most one unit.
  claim result == 1 or (result - 1) * (capacity.multi - 1) < widths.sum() <= result * capacity.multi

  if widths.sum() <= capacity.single { return 1 }

  var parts = 1, filled = 0
  for at, width in widths {
    invariant parts >= 1 and 0 <= filled <= capacity.multi and (at == 0 or filled > 0)
    invariant (parts - 1) * (capacity.multi - 1)
      <= widths[..at].sum() - filled
      <= (parts - 1) * capacity.multi

    if filled + width > capacity.multi {
      parts += 1
      filled = 0
    }

    filled += width
  }

  parts
}
