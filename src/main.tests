// Runs the real main on a simulated machine, for the tests in end_to_end/.
import server/scenarios { CommandResult, run_command, write_file }
import ./samples { even_map }

pub const map = "c 10\nc 20\nc 30\nc 40\nc 50\nd 10\nd 20\n"
pub const eight_positions = even_map("c", 6, 100) + "d 10\nd 110\n"

// A file of these is long enough to be read in ranges, and to be listed in several pieces.
pub const many_blank_lines = "{" ".repeat(999)}\n".repeat(70)

pub const rank_header =
  "rank seedling verdict drag_max drag_min elsewhere_max left_change right_change"

pub fn select_header(targets: Size) -> Text {
  columns = List.filled_by(targets, at => " verdict_{at + 1} left_{at + 1} right_{at + 1}")
  tabbed("rank seedling status cultivated_min cultivated_max{columns.join("")}")
}

// Tables are written here with spaces, and printed with tabs.
pub fn tabbed(lines: Str) -> Text { lines.replace(" ", "\t") + "\n" }

pub fn with_tool(scene: fn()) {
  scenarios.run(main, autostart: false, files: [("map", map)], scene)
}

// Runs a command on a file and on standard input, which have to agree apart from the file's name.
pub fn run_both_ways(command: Str, map_text: Str, rows: Str, options: Str) -> CommandResult {
  var ran = CommandResult {}
  with_tool(() => {
    write_file("map", map_text)
    write_file("rows", rows)
    ran = run_command("{command} map rows {options}")
    expect run_command("{command} map - {options}", input: rows)
      == CommandResult { ..ran, stderr: ran.stderr.replace("segfind: rows", "segfind: -") }
  })

  ran
}

// Changes one byte, or cuts the text off there.
pub fn damaged(text: Str, at: u8, new_byte: u8?) -> List<u8> {
  var bytes = copy text.bytes
  index = Int(at) % bytes.size
  if new_byte is some(byte) { bytes[index] = byte } else { bytes.truncate(index) }
  bytes
}
