// The stamp that may end a correction file, and says which panel it's for.
//
//   2 bytes   "SN"
//   1         the number of characters in the panel's serial number
//   the rest  those characters

must not panic

pub type Serial = Text where is_serial(it.bytes)

fn is_serial(text: [u8]) -> Bool {
  1 <= text.size <= 64 and text.all(c => c is 'A'..='Z' | 'a'..='z' | '0'..='9' | '-' | '_' | '.')
}

// Whether the bytes are this serial number's whole stamp. With no serial number, there are none.
pub spec fn is_for(bytes: [u8], serial: Serial?) -> Bool {
  text = serial else return bytes.size == 0
  bytes.size == 3 + text.size
    and bytes[..2] == "SN"
    and bytes[2] == text.size
    and bytes[3..] == text.bytes
}

pub fn size(serial: Serial?) -> Size {
  claim every bytes: [u8] {
    if is_for(bytes, serial) { bytes.size == result }
  }

  if serial is some(text) { 3 + text.size } else { 0 }
}

pub fn encode(serial: Serial) -> List<u8> {
  claim is_for(result, serial)

  concat(["SN", [u8(serial.size)], serial])
}

// Returns none unless the bytes are one whole stamp.
pub fn decode(bytes: [u8]) -> Serial? {
  claim if result is some(serial) { is_for(bytes, serial) }
  claim every serial: Serial {
    if is_for(bytes, serial) { result == serial }
  }

  if bytes.size < 3 or bytes[..2] != "SN" or bytes[2] != bytes.size - 3 { return none }
  Serial.of(try bytes[3..].utf8())
}
