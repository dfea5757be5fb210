import ./characters { chars_with }
import ./reason { Reason }

test "a message or a reason needs a character that can be seen, and one is enough" {
  // Braille and music each have a blank that Unicode takes for a symbol.
  unseen = ["White_Space", "Default_Ignorable_Code_Point", "Cf"].flat_map(name => chars_with(name))
  for c in unseen + "\u{2800}\u{1d159}".char_list() {
    for text in ["{c}", " {c}\n{c}\u{200b}"] {
      expect MessageText.of(text) is none and Reason.of(text) is none
      for seen in ["a", "?", "👍"] {
        expect Reason.of("{text}{seen}") is not none
        expect (MessageText.of("{seen}{text}") is none) == is_forbidden(c)
      }
    }
  }
}
