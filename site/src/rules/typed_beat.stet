// A beat as it's typed. The page writes beats with commas in every language, but a field that's
// tied to a plain number refuses them if the browser's language has a decimal comma.
import unicode
import ./stretch { Beat }

pub data TypedBeat { beat: Beat }

pub TypedBeat is Shown {
  fn text(self) -> Text { "{@beat}" }
}

pub TypedBeat is FromText {
  fn read(text: Str) -> TypedBeat? {
    if text.has(',') and not is_grouped(text) { return none }
    var digits = ""
    for c in text.chars {
      if c != ',' { digits.add("{try unicode.digit_value(c)}") }
    }

    TypedBeat { beat: try Beat.of(try digits.to_int()) }
  }
}

// A misplaced comma may be a slip, which mustn't cost a call. India writes 1,00,000.
fn is_grouped(text: Str) -> Bool {
  sizes = text.split(',').list().map(group => group.char_count())
  1 <= sizes[0] <= 3 and sizes[1..].all(size => 2 <= size <= 3) and sizes.last() == 3
}
