// A person in a room.
import zone { Zone }
import ./hours { WorkWeek }

// The name of a member or a room. It can't hold anything that could pass for part of the protocol.
pub type Name = Text where 1 <= it.size <= 32 and it.bytes.all(byte => is_name_byte(byte))

fn is_name_byte(byte: u8) -> Bool {
  byte.is_letter() or byte.is_digit() or byte is '_' | '-' | '.'
}

// `profile` is the zone and the hours as the member wrote them.
pub data Member { name: Name, zone: Frozen<Zone>, zone_name: Text, hours: WorkWeek, profile: Text }
