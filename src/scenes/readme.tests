// README.md's examples, which are its indented lines.
import server/scenarios
import ./helpers { output_of, with_empty_folder }

const readme: [u8] = embed "../../README.md"

test "the README's examples run in order, and print what it shows" with scenarios {
  with_empty_folder(() => {
    var printed = List<Text>(), shown = List<Text>()
    for line in readme.utf8_lossy().lines() {
      if line.strip_prefix("    songbird ") is some(command) {
        output = output_of(command.cut('#').0.trim())
        printed = output.lines().filter(row => not row.is_empty()).map(row => "{row}")
      } else if line.strip_prefix("    ") is some(row) {
        shown.push(row)
      } else if not line.is_empty() and not shown.is_empty() {
        expect shown == printed
        shown.clear()
      }
    }
  })
}
