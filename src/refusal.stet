// Every ERR line that a client can get, and whether the server then closes the connection.

// In bytes, not counting the line's ending.
pub const max_line_size = 1_024

// The server hangs up where the later lines mustn't run, or can't be read. After `unknown` they may
// be in another protocol, and after `down` they may depend on the command that's in doubt.
pub table Refusal | hangs_up: Bool | explanation: Str {
  unknown         | true           | "there's no such command"
  down            | true           | "the command may or may not have been saved"
  cut             | true           | "the last line had no newline, so it didn't run"
  long            | true           | "a line may have {max_line_size} bytes"
  busy            | true           | "the server is short of connections or memory"
  args            | false          | "the arguments don't fit that command"
  bad             | false          | "a name or a number is malformed or out of range"
  recipe          | false          | "start must be below limit, and cooling can't exceed capacity"
  exists          | false          | "a vessel already has that name"
  missing         | false          | "there's no such vessel"
  full            | false          | "there's no room for another vessel"
  fed             | false          | "the amount that's been fed isn't the one given with AFTER"
  complete        | false          | "the whole charge has been fed"
  stock           | false          | "that portion is more than the stock that's left"
  past            | false          | "the vessel's clock is already past that time"
  limit           | false          | "with that feed, a cooling failure would pass the limit"
  stirrer         | false          | "the stirrer is stopped"
  layer           | false          | "there may be an unmixed layer, so stir gently until it's gone"
  cooling         | false          | "the cooling has failed"
  hot             | false          | "the jacket can't be hotter than the limit"
  quenched        | false          | "the batch has been quenched"
}

pub fn Refusal.line(self) -> Text { "ERR {@name} {@explanation}\n" }
