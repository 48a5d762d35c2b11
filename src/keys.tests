// What a terminal sends for each key. Tests write Enter as \r, and Tab as \t.

pub const left = "\x1b[D"
pub const right = "\x1b[C"
pub const up = "\x1b[A"
pub const down = "\x1b[B"
pub const home = "\x1b[H"
pub const end = "\x1b[F"
pub const page_up = "\x1b[5~"
pub const page_down = "\x1b[6~"
pub const backspace = "\x7f"
pub const delete = "\x1b[3~"
pub const escape = "\x1b"
pub const back_tab = "\x1b[Z"
pub const f1 = "\x1bOP"

pub const to_top = "\x1b[1;5H"     // Ctrl-Home
pub const to_bottom = "\x1b[1;5F"  // Ctrl-End
pub const interrupt = "\x03"       // Ctrl-C
pub const export_key = "\x05"      // Ctrl-E
pub const show_help = "\x07"       // Ctrl-G
pub const rule = "\x0b"            // Ctrl-K
pub const edit_list = "\x0c"       // Ctrl-L
pub const choose_speaker = "\x0e"  // Ctrl-N
pub const next_overlap = "\x0f"    // Ctrl-O
pub const pause = "\x10"           // Ctrl-P
pub const quit = "\x11"            // Ctrl-Q
pub const rename = "\x12"          // Ctrl-R
pub const show_counts = "\x14"     // Ctrl-T
pub const clear_answer = "\x15"    // Ctrl-U
pub const set_width = "\x17"       // Ctrl-W
pub const redo = "\x19"            // Ctrl-Y
pub const undo = "\x1a"            // Ctrl-Z

pub fn paste(text: Str) -> Text { "\x1b[200~{text}\x1b[201~" }

// Enough of the keys for a generated test to reach every edit.
pub table Press | keys: Str {
  letter        | "x"
  word          | "somewhat "
  wide          | "話"
  accent        | "\u{301}"
  begin         | "["
  finish        | "]"
  timed         | "(0.5)"
  asked_pause   | "{pause}12\r"
  enter         | "\r"
  tab           | "\t"
  third_speaker | "{choose_speaker}OBS\r"
  rename_first  | "{rename}int\r"
  rename_third  | "{rename}OBS\r"
  ruling        | rule
  next_overlap  | next_overlap
  listed_word   | "{edit_list} x\r"
  backspace     | backspace
  delete        | delete
  escape        | escape
  left          | left
  right         | right
  up            | up
  down          | down
  home          | home
  end           | end
  page_down     | page_down
  undo          | undo
  redo          | redo
}

pub type Presses = List<Press> where it.size <= 40
