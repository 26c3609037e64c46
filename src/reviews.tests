import json

// Reads a cell as README.md describes it.
fn names_in(cell: Str) -> List<Text> {
  var names = List<Text>(), name = ""
  for part in cell.split_text(" > ") {
    name.add(part)
    if name.starts_with(`"`) {
      name = json.try_decode<Text>(name) else {
        name.add(" > ")
        continue
      }
    }

    names.push(replace(edit name, ""))
  }

  names
}

table Piece | text: Str {
  letter    | "a"
  space     | " "
  arrow     | ">"
  separator | " > "
  quote     | `"`
  backslash | `\`
}

type Spelling = List<Piece> where 1 <= it.size <= 5
type Spellings = List<Spelling> where 1 <= it.size <= 4

test "the channels can be read back from their cell, whatever their names" (spellings: Spellings) {
  names = spellings.map(pieces => pieces.map(piece => "{piece.text}").join(""))
  expect names_in(channels_cell(names)) == names
}
