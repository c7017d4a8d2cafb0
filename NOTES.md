# Notes

## Open questions about the spec
- **How does time pass?** The spec doesn't say. Here a vessel's clock moves only on `RUN`, so an
  experiment repeats exactly, and every vessel is paused between commands and while the server is down.
- **When is a batch quenched?** The spec says only "accordingly". Here it's as soon as the batch could
  no longer survive a cooling failure. Feed can't bring that about, but a jacket that warms the batch can.
- **Can the instruments be wrong?** Here they can't, apart from rounding, and the controller knows the
  recipe's true heats. So the estimate is much better than a real plant's would be.
- **What's short of "full speed"?** Here it's 30%, so that 99% is no way around the rule.
- **May the controller let go of a layer once the ingredient has reacted?** Here it waits until the
  stirrer has had time to mix all of it in. With slow mixing, `possible_layer` can outlast
  `unreacted`, so full speed is refused for longer than it need be. The alternative is to cap it at
  `unreacted` each second, which is as safe.
- **Should the feed close while the jacket warms the batch?** Here it doesn't, so the controller can
  feed a batch up to its limit and then have to quench it. The alternative is to count the warming
  that's still to come, which would refuse feed that the spec's rule allows.
- **Who may command a vessel?** The spec names no accounts, so anyone who can connect may.

## Rules that must always hold
1. Feed is refused whenever the estimated temperature after a cooling failure would pass the limit.
2. My batch never gets hotter than its limit, whatever I command and whenever the cooling fails.
3. The controller never tells me that less is unreacted, or that a cooling failure would be milder,
   than is true.
4. A stopped stirrer closes the feed.
5. The stirrer can't restart at full speed over an unmixed layer.
6. Ingredient totals stay exact through every pause and restart: each milligram that I fed is
   unreacted, reacted or quenched, and a command that was confirmed is never lost.
7. My batch isn't quenched while it could still survive a cooling failure, unless I ask.

## Other rules
- A feed that closes stays closed until the next `FEED`, and keeps the first cause that closed it.
- Within the margin, the feed is slowed in proportion to the room that's left, to no less than a tenth
  of the rate that was asked for. If a second of that would pass the limit, it closes.
- A `FEED` that's refused leaves the earlier rate in force.
- A cooling failure closes the feed, since the forecast counts only what's already in the vessel.
  Setting the jacket to a temperature restores the cooling.
- The model steps one second at a time: feed, mixing, reaction, the jacket, and then the controller.
- Feed lands as a layer, which can't react until it's mixed in. So feeding faster than the stirrer
  mixes leaves a layer too. With the stirrer stopped, 1/120 of what's mixed separates each second.
- The controller can't see a layer. After a second without stirring, it takes all that's unreacted to
  be one, until the stirrer has run long enough to mix that much in.
- With the stirrer stopped, the reaction has 10% of its speed and the jacket 20% of its effect. Both
  rise evenly to 100% at full speed.
- The reaction is of first order, and rounds up to a whole milligram each second.
- The stirrer mixes in proportion to its speed. What mixes or separates in a second rounds up to a
  milligram, and what crosses the jacket to a millijoule, from a difference in whole 0.001 °C.
- The heat capacity is constant, the feed and the stirrer bring no heat of their own, the jacket takes
  its temperature at once, and no heat escapes except through it.
- A quench is instant and doesn't cool the batch. The vessel can still be stirred, cooled and run.
- Request words may be in either case, but names and recipe keys are lower-case. Blank lines are skipped.
- A line that's cut off by a dropped connection doesn't run.
- The server holds 10,000 vessels. A line may have 1,024 bytes and take 30 s to arrive, and a
  connection that's silent for 30 minutes is closed.
- When memory is short, `LIST` waits its turn, and gets `ERR busy` if that doesn't come. A client
  that then reads none of a long list for 2 s is disconnected.
