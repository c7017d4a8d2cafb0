// Why a request was refused. The client gets "ERR", the case's name and its explanation.
pub table Refusal | explanation: Str {
  unknown         | "there's no such command"
  args            | "the arguments don't fit that command"
  bad             | "a name or a number is malformed or out of range"
  recipe          | "start must be below limit, and cooling can't exceed capacity"
  exists          | "a vessel already has that name"
  missing         | "there's no such vessel"
  full            | "there's no room for another vessel"
  fed             | "the amount that's been fed isn't the one given with AFTER"
  complete        | "the whole charge has been fed"
  stock           | "that portion is more than the stock that's left"
  past            | "the vessel's clock is already past that time"
  limit           | "with that feed, a cooling failure would pass the limit"
  stirrer         | "the stirrer is stopped"
  layer           | "there may be an unmixed layer, so stir gently until it's gone"
  cooling         | "the cooling has failed"
  hot             | "the jacket can't be hotter than the limit"
  quenched        | "the batch has been quenched"
}
