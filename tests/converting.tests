import translit { Missing, MissingCharacter, RepeatedLetter, Table }
import ./samples { russian }

test "each letter is replaced" {
  expect Table(russian).convert_one_way("щука") == "shchuka"
  expect Table(russian).convert_one_way("") == ""
}

test "a replacement may be empty" {
  expect Table([('д', "d"), ('ь', "")]).convert_one_way("дьд") == "dd"
}

test "kept characters stand for themselves" {
  expect Table(russian, keep: " ,12").convert_one_way("том 1, 2") == "tom 1, 2"
}

test "a letter can't have two replacements" {
  expect Table([('я', "ya"), ('я', "ia")]) fails RepeatedLetter { letter: 'я' }
  expect Table([('-', "_")], keep: "-") fails RepeatedLetter { letter: '-' }
}

test "a row that is only repeated does no harm" {
  expect Table([('я', "ya"), ('я', "ya")], keep: "--").convert_one_way("я-я") == "ya-ya"
}

test "every missing character is reported, at a position that counts characters" {
  expect Table(russian).convert_one_way("ёж 😀ё ") fails Missing { characters }
    and characters == [
      MissingCharacter { character: ' ', position: 2 },
      MissingCharacter { character: '😀', position: 3 },
      MissingCharacter { character: ' ', position: 5 },
    ]
}

test "the message tells a Latin letter from its Cyrillic double, and hides control characters" {
  expect Table(russian).convert_one_way("дoм\n") fails missing
    and "{missing}" == `missing from the table: "o" (U+006F) at 1, U+000A at 3`
}
