// Reads the command's input. Whatever can be refused with no calculation is refused here.
import ./description { Description, Mistake }

pub data UnknownCard { name: Text }

// Reads a description, which has to have `only_card`.
pub fn read_input(input: [u8], only_card: Str?) -> Description {
  claim if succeeds and only_card is some(name) { result.cards.any(card => card.name == name) }

  // A card that's there is never refused as unknown.
  claim if fails UnknownCard(_) {
    parse_bytes(input) returns described
      and only_card is some(name)
      and every card in described.cards { card.name != name }
  }

  given = parse_bytes(input)
  if only_card is some(name) and not given.cards.any(card => card.name == name) {
    fail UnknownCard { name }
  }

  given
}

fn parse_bytes(input: [u8]) -> Description {
  text = input.utf8() else fail Mistake { line: none, message: "the description isn't UTF-8" }
  description.parse(text.trim_prefix("\u{feff}"))
}
