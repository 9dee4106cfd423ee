// Cuts one input into lines as its bytes arrive, and keeps count of the damaged ones.
import streams { LineReader, LineTooLong }
import ./input { Damage }

const max_line_bytes = 4096  // A line of data needs under 80.

pub type Delivery =
  | bytes(List<u8>)
  | end      // the input ended
  | stopped  // reading was stopped, so an unfinished line isn't the writer's fault

pub data DamagedLine { source: Text, line_number: Int, damage: Damage }

pub type Line<T> = parsed(T) | damaged

pub unique type Feed {
  source: Text,
  lines: LineReader = LineReader(max_line_bytes),
  unread: List<u8> = [],
  has_ended: Bool = false,
  pub readonly is_open: Bool = true,  // whether more bytes may come
  pub readonly bytes_received: Int = 0,
  pub readonly damaged_lines: Int = 0,
  last_damaged_line: Int? = none,
  warnings: List<DamagedLine> = [],
}

pub fn Feed.new(source: Str) -> Feed { Feed { source } }

pub fn Feed.receive(edit self, take delivery: Delivery) {
  @is_open = delivery is :bytes(_)
  match take delivery {
    :bytes(bytes) => {
      @bytes_received += bytes.size
      @unread.append(bytes)
    }
    :end => @has_ended = true
    :stopped => {}
  }
}

// How much has arrived beyond the lines that have been used.
pub fn Feed.backlog_bytes(self) -> Int { @bytes_received - @lines.at }

// Returns none if no whole line has arrived. Blank lines and comments are passed over.
pub fn Feed.next<T: Owned>(edit self, parse: fn([u8]) -> T fails Damage) -> Line<T>? {
  loop {
    has_line = @lines.next_from_buffer(edit @unread, @has_ended) catch LineTooLong(_) {
      @reject(:too_long)
      return :damaged
    }

    if not has_line { return none }
    line = @lines.line().trim()
    if line.is_empty() or line.starts_with("#") { continue }

    // A number that lost its last digits would still parse.
    if not @lines.line_with_ending().ends_with("\n") {
      @reject(:cut_off)
      return :damaged
    }

    return :parsed(parse(line) catch damage {
      @reject(damage)
      return :damaged
    })
  }
}

// Counts the current line as damaged. Only the first of several in a row gets a warning, so that a
// broken bench can't fill a disk with them.
pub fn Feed.reject(edit self, damage: Damage) {
  line_number = @lines.number
  if @last_damaged_line != line_number - 1 {
    @warnings.push(DamagedLine { source: @source, line_number, damage })
  }

  @last_damaged_line = line_number
  @damaged_lines += 1
}

pub fn Feed.take_warnings(edit self) -> List<DamagedLine> { replace(edit @warnings, []) }
