// A person in a room.
import zone { Zone }
import ./hours { WorkWeek }

// The name of a member or a room. It can't hold anything that could pass for part of the protocol.
pub type Name = Text where 1 <= it.size <= 32 and it.bytes.all(byte => is_name_byte(byte))

fn is_name_byte(byte: u8) -> Bool {
  byte.is_letter() or byte.is_digit() or byte is '_' | '-' | '.'
}

// A zone and hours that a member gave. `text` is both, as they wrote them.
pub data Profile { zone_name: Text, hours: WorkWeek, text: Text }

// `table` is the one that was read when they gave their profile, and is empty if they brought a
// rule. `zone` is made from that table or rule.
pub data Member { name: Name, profile: Profile, table: List<u8>, zone: Frozen<Zone> }
