// Something wrong in the maps, and where it was typed.

pub data Place { file: Text, line: Int }

// It has no place if the mistake is that something was left out.
pub data Mistake { place: Place?, message: Text }

pub fn Place.text(self) -> Text { "{@file}:{@line}" }

pub fn Place.mistake(self, message: Str) -> Mistake { Mistake { place: self, message } }

pub fn Mistake.text(self) -> Text {
  if @place is some(place) { "{place.text()}: {@message}" } else { @message }
}
