// Puts the voyages' results into words.
import printf
import ./voyages { Voyage }

pub fn distance(km: F64) -> Text { "{km.to_fixed(0).with_commas()} km" }

// The lines to print. The names in them are the curator's, and mustn't control the terminal.
pub fn lines(fleet: [Voyage]) -> List<Text> {
  fleet.map(voyage => printf.replace_control_chars("{voyage.name}: {distance(voyage.km())}"))
}
