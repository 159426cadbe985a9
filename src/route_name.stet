// The name of the route that a reset is asked for.
import unicode

// A wall's routes are compared with `normalized`, and a refusal repeats `typed`.
pub type RouteName { pub readonly typed: Text, pub readonly normalized: Text }
  claim @normalized == unicode.nfc_spec(@typed)

pub fn RouteName.new(typed: Str) -> RouteName {
  claim result.typed == typed

  RouteName { typed, normalized: unicode.nfc(typed) }
}
