import ./board { Board }

const request_forms: List<Text> = [
  "STORE m ?",
  "GET ?",
  "DELETE ?",
  "PREVIEW ?",
  "ACTIVATE m ? ?",
  "CANCEL ?",
  "STATUS ?",
  "VIEW",
  "PIXELS dead ? ?",
  "PIXELS stuck ? ? ? ?",
  "FAULTS",
  "LIGHT ?",
  "TEMPERATURE ?",
  "INFO",
  "ADVANCE ?",
  "? ?",
]

type Argument = small(u8) | number(Int) | text(Text) | known_name

test "any request gets a reply that says how many lines it has" (
  requests: List<(u8, [Argument; 4])>,
) {
  var sign = Sign(Board(12, 7))
  for (pick, arguments) in requests {
    var line = ""
    for index, part in request_forms[pick % request_forms.size].split('?').list() {
      if index > 0 {
        line.add(match arguments[index - 1] {
          :small(number) => "{number % 8}"
          :number(number) => "{number}"
          :text(text) => text
          :known_name => "m"
        })
      }

      line.add(part)
    }

    reply = run(edit sign, protocol.parse(line)) catch rejection { rejection.reply() }
    lines = reply.split('\n').list()
    expect lines[0].starts_with("OK") or lines[0].starts_with("ERR ")
    expect lines.size == 1 or lines[0].ends_with(" lines={lines.size - 1}")
  }
}
