// The package's main promise. This file is only here for its proof, and users can't import it.

import ./translit { Reversible }

// Whatever a converter writes, it restores without failing, and the result is the original.
pub fn there_and_back(converter: Reversible, text: Str) -> Text? {
  claim succeeds and (result is none or result == text)

  output = converter.convert(text) catch _ { return none }
  restored = converter.restore(output)
  proof utf8_back(restored, text)
  restored
}
