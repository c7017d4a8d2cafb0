# Notes

## Open questions about the spec
None.

## Rules that must always hold
1. Feed is refused whenever the estimated temperature after a cooling failure would pass the limit.
   So is a portion.
2. My batch never gets hotter than its limit, whatever I command and whenever the cooling fails.
3. The controller never tells me that less is unreacted, or that a cooling failure would be milder,
   than is true.
4. A stopped stirrer closes the feed.
5. The stirrer can't restart at full speed over an unmixed layer.
6. Ingredient totals stay exact through every pause and restart: each milligram that I fed is
   unreacted, reacted or quenched, and a command that was confirmed is never lost.
7. My batch isn't quenched while it could still survive a cooling failure, unless I ask.
8. With `AUTO` on, my batch is never quenched unless I ask, and its forecast still never passes the limit.
9. The controller never makes the feed wait, or holds the jacket back, more than the limit requires.
10. The summary never shows less than a status did in the time that it covers.
11. A portion goes in whole, to the milligram, or is refused and changes nothing.
12. Portions and feed together never exceed the charge.
13. A portion with `AFTER` goes into a batch at most once, however often it's sent, from any connections
    and through restarts.
14. What reacts follows the recipe's half-life, however small the amount. Over any run, it's within 2 mg
    of the first-order law's total for each second's mixed amount, temperature and stirring.
15. Asking for less feed is never refused while the feed is open or waiting.

## Other rules
- A vessel's clock moves only on `RUN`, so every vessel is paused between commands and while the
  server is down. A run gives the same batch and summary however it's split up.
- With `AUTO` off, a batch is quenched as soon as its forecast passes the limit. Neither feed nor a
  portion can bring that about, but a jacket that warms the batch can.
- The instruments are exact, apart from rounding, and the controller knows the recipe's true heats.
- Over a possible layer, the stirrer can be turned up to 30% at most.
- A jacket that warms the batch doesn't itself close the feed.
- There's no sign-in, so anyone who can connect may command any vessel.
- A feed that closes stays closed until the next `FEED`, and keeps the first cause that closed it.
- Within the margin, the feed is slowed in proportion to the room that's left, to no less than a tenth
  of the rate that was asked for. If a second of that would pass the limit, it closes, or with
  `AUTO` on, its dose is cut or it waits.
- With `AUTO` on, a dose that doesn't fit is cut to the most whole milligrams that do, if the forecast is
  at least a tenth of the margin below the limit. The feed keeps its own rate, and `FEED` counts a cut dose
  as fitting. With less room, or if no milligram fits, it waits, which is how rule 9 is to be read.
- A waiting feed adds nothing, keeps its rate, and goes on in the first second whose dose fits or is cut.
  Whatever closes an open feed closes a waiting one, with that cause.
- A waiting feed accepts any rate up to the one that it has, and waits or goes on at that rate. Rule 1
  still keeps out each dose that doesn't fit. A higher rate whose dose doesn't fit is `ERR limit`.
- `AUTO name OFF` at once closes a feed that's waiting or whose dose is cut, with `cause=limit`.
  `AUTO name ON` reopens nothing.
- A portion counts at once in the forecast, the possible layer and the summary. It may take the forecast
  right up to the limit, whatever the margin.
- A portion may go in while the stirrer is stopped or the cooling is off, though `FEED` is refused then.
- If a portion leaves no room for an open feed's next dose, the feed closes at once with `cause=limit`,
  or with `AUTO` on, its dose is cut or it waits.
- With `AUTO` on, the jacket gives no more heat than keeps the forecast within the limit, to the
  millijoule, once the second's feed is in. Cooling is never held back, nor is a quenched batch's jacket.
- `UNTIL` stops a run at the first second when the feed is closed and the estimate is at most that many
  grams. A waiting feed isn't closed.
- A run that would be refused without `UNTIL` is refused with it, even if it's already met.
- A summary's maximums are of what `STATUS` would have shown, each with the first second that showed
  it. So they keep the readings from just before a `QUENCH`, but not a forecast that the controller
  quenched within its second.
- A vessel that was saved before there were summaries opens with `AUTO` off, and its summary begins at
  the time and readings that it had.
- A `FEED` that's refused leaves the earlier rate in force.
- A cooling failure closes the feed, since the forecast counts only what's already in the vessel.
  Setting the jacket to a temperature restores the cooling.
- The model steps one second at a time: feed, mixing, reaction, the jacket, and then the controller.
- Feed lands as a layer, which can't react until it's mixed in. So feeding faster than the stirrer
  mixes leaves a layer too. With the stirrer stopped, 1/120 of what's mixed separates each second.
- The controller can't see a layer. After a second without stirring, it takes all that's unreacted to
  be one, until the stirrer has run long enough to mix that much in. That isn't capped at the
  estimate, so `possible_layer` can outlast `unreacted`.
- With the stirrer stopped, the reaction has 10% of its speed and the jacket 20% of its effect. Both
  rise evenly to 100% at full speed.
- A milligram counts as reacted, and gives its heat, only once the law's total has reached it. So a
  lone milligram lasts about 1.44 half-lives, and then it too reacts.
- The stirrer mixes in proportion to its speed. What mixes or separates in a second rounds up to a
  milligram, and what crosses the jacket to a millijoule, from a difference in whole 0.001 °C.
- The heat capacity is constant, the feed and the stirrer bring no heat of their own, the jacket takes
  its temperature at once, and no heat escapes except through it.
- A quench is instant and doesn't cool the batch. The vessel can still be stirred, cooled and run.
- Request words may be in either case, but names and recipe keys are lower-case. Blank lines are skipped.
- An unfinished line doesn't run. Unless it's blank it gets `ERR cut`, whether the client closed its
  sending side, the line took too long or the server is shutting down. One that's already too long gets `ERR long`.
- The server holds 10,000 vessels. A line may have 1,024 bytes and take 30 s to arrive, and a
  connection that's silent for 30 minutes is closed.
- When memory is short, `LIST` waits its turn, and gets `ERR busy` if that doesn't come. A client
  that then reads none of a long list for 2 s is disconnected.
