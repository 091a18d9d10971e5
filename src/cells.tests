import printf

// Returns the cell as a spreadsheet finds it in the list.
fn listed(id: Str) -> Text {
  var sheet = csv.Writer.for_people(',', [:words, :words])
  sheet.write_row(["before", printf.replace_control_chars(of_id(id))])
  rows = csv.rows(sheet.take_text(), ',') catch e { panic("{e}") }
  rows[0][1]
}

test listed {
  "NG-1"      => "NG-1"
  "007"       => "'007"
  "'007"      => "''007"
  "'t Hooft"  => "''t Hooft"
  "a;=b"      => "a;'=b"
  "a\tb"      => "a\u{fffd}000009b"
  "a\u{fffd}" => "a\u{fffd}00fffd"
}

test id_in {
  "'NG-1"          => "NG-1"
  "''NG-1"         => "'NG-1"
  " NG-1 "         => " NG-1 "
  "fa\u{fffd}ence" => "fa\u{fffd}ence"
}

test "only an id loses a mark or a code that's inside it" {
  expect id_in("'a,'-b\u{fffd}000009") == "a,-b\t"
  expect text_in("'a,'-b\u{fffd}000009") == "a,'-b\u{fffd}000009"
}

test "any id reads back from the list" (id: Text) { expect id_in(listed(id)) == id }

test "an id that's made of awkward characters reads back from the list" {
  pieces: List<Text> = ["", "'", "\"", ";", ",", "=", "-", " ", "0", "a", "\n", "\u{fffd}"]
  for first in pieces {
    for second in pieces {
      for third in pieces {
        for end in pieces + ["00000a"] {
          id = first + second + third + end
          expect id_in(listed(id)) == id
        }
      }
    }
  }
}
