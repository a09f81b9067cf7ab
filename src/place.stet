// Where something is written, for messages to the writers.
import printf

pub data Place { file: Text, line: Int }

pub Place is Shown {
  fn text(self) -> Text { "{printf.replace_control_chars(@file)}:{@line}" }
}

// Something that a writer has to mend before the story can be bound at all.
pub data Mistake { place: Place, message: Text }

pub fn Place.mistake(self, message: Str) -> Mistake { Mistake { place: self, message } }
