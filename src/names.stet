// The names of policy versions, categories and people.

const max_name_size = 64

// A name is always in lower case. Otherwise "Ann" and "ann" would be two people, who could vouch
// for each other.
pub type Name = Text where is_name(it)

fn is_name(text: Str) -> Bool {
  1 <= text.size <= max_name_size
    and text.bytes.all(c => c is 'a'..='z' | '0'..='9' | '-' | '_' | '.' | '@' | '+')
}

pub fn parse(word: Str) -> Name? { Name.of(word.lower_ascii()) }

expect parse("Ann.Lee@Example.com") == "ann.lee@example.com"
expect parse("a".repeat(64)) is not none and parse("a".repeat(65)) is none
expect parse(each("", "a b", "a=b", "é")) is none
