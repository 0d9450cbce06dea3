import /src/alphabet { Alphabet }
import /src/contexts { Context }

type Choice = Int where 0 <= it < 7
type Choices = List<Choice> where it.size <= 6

test "a source can end just if each of its pieces is spelled as it's really written" (
  choices: Choices,
) {
  alphabet = Alphabet([('ш', "sh"), ('а', "a")], "'.", :with_all_caps)
  all = alphabet.pieces().all
  chosen = choices.map(choice => all[choice])

  var context = Context {}
  for piece in chosen { context = context.then(alphabet, piece) }
  expect context.allows(:neither)
    == (alphabet.spell(chosen.map(piece => piece.letter))
      == chosen.flat_map(piece => piece.spelling))
}
