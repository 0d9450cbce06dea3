import translit { Table }
import ./samples { russian }

test "a long text reads back" {
  converter = Table(russian, keep: " ,").reversible(separator: '·')
  text = "Сход, ЩУКА, детство ".repeat(5_000)
  output = converter.convert(text)
  expect output == "S·hod, SHCHUKA, det·stvo ".repeat(5_000)
  expect converter.restore(output) == text
}

test "a table of a thousand ideographs is checked, and reads back" {
  letters = List.filled_by(1_000, i => Char.of(u32(0x4e00 + i)) else panic("it's an ideograph"))
  replacements = List.filled_by(letters.size, i => "#{i}")
  converter =
    Table(List.filled_by(letters.size, i => (letters[i], replacements[i][..]))).reversible()
  text = Text.from_chars(letters)
  expect converter.convert(text) == replacements.join("")
  expect converter.restore(replacements.join("")) == text
}
