// Draws the regions on a screen of four columns and three rows.
fn picture(texts: [Str]) -> Text {
  regions = texts.map(text => Region.read(text) else panic("it's a region"))
  marks =
    cover(regions, Dimensions { columns: 4, rows: 3 }).map(is_in => if is_in { "#" } else { "." })
  marks.chunks(4).map(row => row.join("")).join(" ")
}

expect picture([]) == ".... .... ...."
expect picture(["2"]) == ".... #### ...."
expect picture(["1-2:2-3", "3:4"]) == ".##. .##. ...#"
expect picture(["3-99:3-99"]) == ".... .... ..##"

test "anything else isn't a region" {
  expect Region.read(each("", "0", "2-1", "1:", ":1", "1-", "-1", "1:2:3", "a", "1:0-4")) is none
}
