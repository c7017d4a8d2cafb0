# Notes

## Open questions about the spec
None.

## Rules that must always hold
1. Feed is refused whenever the estimated temperature after a cooling failure would pass the limit.
   So is a portion.
2. My batch never gets hotter than its limit, whatever I command and whenever the cooling fails.
3. The controller never tells me that less is unreacted, or that a cooling failure would be milder,
   than is true.
4. A stopped stirrer closes the feed.
5. The stirrer can't restart at full speed over an unmixed layer.
6. Ingredient totals stay exact through every pause and restart: each milligram that I fed is
   unreacted, reacted or quenched, and a command that was confirmed is never lost.
7. My batch isn't quenched while it could still survive a cooling failure, unless I ask.
8. With `AUTO` on, my batch is never quenched unless I ask, and its forecast still never passes the limit.
9. The feed waits only if its next dose would take the forecast past the limit, and then only if not one
   milligram fits or the forecast is less than a tenth of the margin below the limit. The jacket is never
   held back more than the limit requires.
10. The summary never shows less than a status did in the time that it covers.
11. A portion goes in whole, to the milligram, or is refused and changes nothing.
12. Portions and feed together never exceed the charge.
13. A portion with `AFTER` goes into a batch at most once, however often it's sent, from any connections
    and through restarts.
14. What reacts follows the recipe's half-life, however small the amount. Over any run, it's within 2 mg
    of the first-order law's total for each second's mixed amount, temperature and stirring.
15. Asking for less feed is never refused while the feed is open or waiting.

## Other rules
These are the ones that neither SPEC.md nor README.md gives.

### Commands
- A waiting feed counts as open, so whatever closes an open feed closes it, with that cause, and it doesn't
  end a run with `UNTIL`.
- `FEED` counts a dose that's cut as fitting. A rate at which the feed would wait is `ERR limit`, unless the
  feed is open or waiting at that rate or a higher one.
- A portion counts at once in the forecast and the possible layer, and may take the forecast right up to the
  limit, whatever the margin. If it leaves no room for an open feed's next dose, the feed closes at once with
  `cause=limit`, or with `AUTO` on, its dose is cut or it waits.
- Setting the jacket to a temperature restores failed cooling, and doesn't itself close the feed, even if it
  warms the batch.
- With `AUTO` on, the second's feed has the room first, and the jacket gets what's left, to the millijoule.
- A run that would be refused without `UNTIL` is refused with it, even if it's already met.
- A summary keeps the readings from just before a `QUENCH`. Of a second in which the controller quenched the
  batch, it has only the readings from after that.

### The model
- The instruments are exact, apart from rounding, and the controller knows the recipe's true heats. It
  decides whether to quench, or to close the feed, at the end of each second.
- Feed lands as a layer, which can't react until it's mixed in. The stirrer mixes in proportion to its speed,
  so feeding faster than that leaves a layer too. With it stopped, 1/120 of what's mixed separates each second.
- The controller can't see a layer. After a second without stirring, it takes all that's unreacted to
  be one, until the stirrer has run long enough to mix that much in. That isn't capped at the
  estimate, so `possible_layer` can outlast `unreacted`.
- With the stirrer stopped, the reaction has 10% of its speed and the jacket 20% of its effect. Both
  rise evenly to 100% at full speed.
- A milligram counts as reacted, and gives its heat, only once the law's total has reached it. So a
  lone milligram lasts about 1.44 half-lives, and then it too reacts.
- What mixes or separates in a second rounds up to a milligram, and what crosses the jacket to a
  millijoule, from a difference in whole 0.001 °C.
- The heat capacity is constant, the feed and the stirrer bring no heat of their own, the jacket takes
  its temperature at once, and no heat escapes except through it.
- A quench is instant and doesn't cool the batch. The vessel can still be stirred, cooled and run.

### Connections
- Request words may be in either case, but names and recipe keys are lower-case. Blank lines are skipped.
- A line may take 30 s to arrive, and a connection that's silent for 30 minutes is closed.
- An unfinished line gets `ERR cut` when it has taken too long or the server is shutting down, just as when
  the client closes its sending side. One that's already too long gets `ERR long`.
- The server holds 10,000 vessels.
- When memory is short, `LIST` waits its turn, and gets `ERR busy` if that doesn't come. A client
  that then reads none of a long list for 2 s is disconnected.
