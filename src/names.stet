// Studies, samplers and cartridges go by the names that people gave them, which appear in paths.

pub type Name = Text where is_name(it), "must be 1 to 64 of a-z, 0-9, - and _"

// There are no capitals, so that one cartridge can't pass for two by how its label is typed.
fn is_name(text: Str) -> Bool {
  1 <= text.size <= 64 and text.bytes.all(byte => byte is 'a'..='z' | '0'..='9' | '-' | '_')
}

expect is_name("north-pier_2")
expect not is_name(each("", "North", "a b", "a/b", "..", "a".repeat(65)))
