# Notes

## Open questions about the spec
- **How does time pass?** The spec doesn't say. Here a vessel's clock moves only on `RUN`, so an
  experiment repeats exactly, and every vessel is paused between commands and while the server is down.
- **When is a batch quenched?** The spec says only "accordingly". Here it's as soon as the batch could
  no longer survive a cooling failure. Feed can't bring that about, but a jacket that warms the batch can.
- **Can the instruments be wrong?** Here they can't, apart from rounding, and the controller knows the
  recipe's true heats. So the estimate is much better than a real plant's would be.
- **What's short of "full speed"?** Here it's 30%, so that 99% is no way around the rule.
- **Who may command a vessel?** The spec names no accounts, so anyone who can connect may.

## Rules that must always hold
1. Feed is refused whenever the estimated temperature after a cooling failure would pass the limit.
2. My batch never gets hotter than its limit, whatever I command and whenever the cooling fails.
3. The controller never tells me that less is unreacted, or that a cooling failure would be milder,
   than is true.
4. A stopped stirrer closes the feed.
5. The stirrer can't restart at full speed over an unmixed layer.
6. Ingredient totals stay exact through every pause and restart: each milligram that I fed is
   unreacted, reacted or quenched, and a command that was confirmed is never lost.
7. My batch isn't quenched while it could still survive a cooling failure, unless I ask.

## Other rules
