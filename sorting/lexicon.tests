import ../tests/helpers { places_of }
import ./names { Name }

fn is_match(street: Str, name: Str) -> Bool {
  lexicon = Lexicon(Set.of([Name.of(name.char_list()).loose_key]))
  lexicon.matches(places_of(street), lexicon.ids()) == [KeyId(0)]
}

test is_match {
  "Mi[l1][l1] Lane", "Mill Lane" => true
  "[BD]ill Lane", "Mill Lane"    => false
  "Mill Lan", "Mill Lane"        => false
  "Mill Lanes", "Mill Lane"      => false
  "?", "."                       => true

  // An unread character may give no letter, or several.
  "M?ll? Lane", "Mill Lane"      => true
  "M?l Lane", "Mill Lane"        => false
  "Stra?e", "Strasse"            => true
  "O?ce", "Office"               => true
  "?남", "강남"                  => true

  "*", "Elm"                     => true
  "E*l*m*", "Elm"                => true
  "El*lm", "Elm"                 => false
  "Stras*se", "Straße"           => true

  // Whether an accent counts depends on the letter that it follows.
  "[eи]\u{306}", "e"             => true
  "[eи]\u{306}", "и"             => false
  "и?", "й"                      => true
  "e*\u{301}", "e"               => true
  "e.*\u{301}", "e"              => false

  // Marks may come in another order than the key's.
  "ב\u{5bc}?", "ב\u{5b8}\u{5bc}" => true
  "ב\u{5bc}*", "ב\u{5b8}\u{5bc}" => true
  "?\u{301}", "ᾴ"                => true
  "αι\u{301}", "ᾴ"               => false
  "α\u{301}?", "α\u{300}\u{301}" => false
}
