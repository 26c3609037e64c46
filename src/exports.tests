import server/scenarios
import ./clients { exported_lines, sign_up, upload }
import ./main { with_server }
import ./samples { deadlock, deadlock_of, on_ring }

with scenarios

test "findings are exported as CSV" {
  with_server(() => {
    ann = sign_up("ann")
    header = "design,revision,kind,channels,event,count,detail,time"
    expect exported_lines(ann, upload(ann, on_ring("", "clean"))) == [header]
    expect exported_lines(ann, upload(ann, on_ring(deadlock))) == [
      header,
      "ring,r1,leak,a,1,1,1 of 1 credit never came back.,",
      "ring,r1,leak,b,2,1,1 of 1 credit never came back.,",
      "ring,r1,leak,c,3,1,1 of 1 credit never came back.,",
      `ring,r1,cycle,a > b > c,6,,"Each channel starves for the credits of the next, and the last for the first's.",`,
    ]

    expect exported_lines(ann, upload(ann, on_ring("a send @0, b send @999999999999999", "timed")))
      == [
        header,
        "ring,timed,leak,a,1,1,1 of 1 credit never came back.,0",
        "ring,timed,leak,b,2,1,1 of 1 credit never came back.,999999999999999",
      ]
  })
}

test "a spreadsheet can't run a name in an export, or take it for a number" {
  with_server(() => {
    ann = sign_up("ann")
    uploaded = upload(ann, on_ring("a send", "1.10", design: "=1+1"))
    expect exported_lines(ann, uploaded)[1].starts_with(`"'=1+1","'1.10","leak"`)
  })
}

// ## The cell of channels

test "a cycle of two channels isn't exported as one of three" {
  with_server(() => {
    ann = sign_up("ann")
    uploaded = upload(ann, deadlock_of(["a > b", "c"]))
    expect csv.rows(exported_lines(ann, uploaded)[3], ',')[0][3] == `"a > b" > c`
  })
}

// Reads a cell as README.md describes it.
fn names_in(cell: Str) -> List<Text> {
  var names = List<Text>(), name = ""
  for part in cell.split_text(" > ") {
    name.add(part)
    if name.starts_with(`"`) {
      name = json.try_decode<Text>(name) else {
        name.add(" > ")
        continue
      }
    }

    names.push(replace(edit name, ""))
  }

  names
}

table Piece | text: Str {
  letter    | "a"
  space     | " "
  arrow     | ">"
  separator | " > "
  quote     | `"`
  backslash | `\`
}

type Spelling = List<Piece> where 1 <= it.size <= 5
type Spellings = List<Spelling> where 1 <= it.size <= 4

test "the channels can be read back from their cell, whatever their names" (spellings: Spellings) {
  names = spellings.map(pieces => pieces.map(piece => "{piece.text}").join(""))
  expect names_in(channels_cell(names)) == names
}
