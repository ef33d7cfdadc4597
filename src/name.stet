// What a member is called.

pub const max_size = 20

// Other people see a name, so it has nothing that could pass for the server's own words.
pub type Name = Text where is_name(it)

// What the computer is called. No member may have this name.
pub const computer: Name = "computer"

fn is_name(text: Str) -> Bool {
  1 <= text.size <= max_size and text.bytes.all(byte => byte is 'a'..='z' | '0'..='9' | '_' | '-')
}

// Names ignore case, so "Ann" and "ann" can't be two people.
pub fn parse(text: Str) -> Name? { Name.of(text.trim().lower_ascii()) }

expect parse(" Ann_2 ") == "ann_2"
expect parse("a".repeat(20)) is not none
expect parse("a".repeat(21)) is none
expect parse("") is none
expect parse("ann wins") is none
expect parse("ann\rbob") is none
