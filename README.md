# Cooled Batch Reactor
A TCP server that simulates stirred vessels, in which an invented ingredient is fed in, reacts and
releases heat. Each vessel's controller compares the heat removed with the ingredient added, to
estimate how much hasn't reacted. From that it *forecasts* the temperature that a total cooling
failure would bring, and:

- **slows** the feed once the forecast is within `margin` of the limit,
- **stops** it if the next second's feed would take the forecast past the limit, and
- **quenches** the batch if the forecast passes the limit anyway, because the jacket warmed it.

With `AUTO` on, the feed is cut to what fits, or waits, where it would have been stopped, and the jacket
is held back where the batch would have been quenched, so a batch can run to its end unattended. A weighed
portion can be tipped in too, and is refused if it would take the forecast past the limit.

It's a simple model for exploring, and not for running a real plant. NOTES.md lists what it assumes.

## Running it
    stet build
    tmp/main --listen 127.0.0.1:7400 --data data

Vessels are saved in the `--data` folder. There's no sign-in, so anyone who can connect can command
or drop any vessel. Connect with any line client, such as `nc`. Here a cold batch builds up 18 kg
of ingredient while its thermometer hardly moves, and then loses its cooling (`…` marks a cut):

    NEW a start=5
    OK time=0 temp=5.000 forecast=5.000 limit=100.000 …
    STIR a 100
    OK … stirrer=100 …
    FEED a 20
    OK … feed=open rate=20.000
    RUN a TO 900
    OK time=900 temp=6.226 forecast=92.842 … feed=slowed rate=14.316
    RUN a TO 1500
    OK time=1500 temp=6.869 forecast=99.774 limit=100.000 unreacted=18580.967 … feed=closed cause=limit since=1469
    FEED a 500
    ERR limit with that feed, a cooling failure would pass the limit
    JACKET a OFF
    OK … jacket=off …
    RUN a FOR 3600
    OK time=5100 temp=99.773 forecast=99.774 …

Here a cold start is warmed and fed at once, and runs to its end. With `AUTO` off, it would be
quenched at second 150.

    NEW d start=20
    OK time=0 temp=20.000 …
    AUTO d ON
    OK … auto=on feed=closed cause=command since=0
    STIR d 100
    OK … stirrer=100 …
    JACKET d 60
    OK … jacket=60.000 …
    FEED d 100
    OK … feed=open rate=100.000
    RUN d TO 200
    OK time=200 temp=46.866 forecast=100.000 … auto=on feed=waiting
    RUN d TO 20000 UNTIL 100
    OK time=1314 temp=96.500 … unreacted=84.886 … feed=closed cause=complete since=1312
    SUMMARY d
    OK from=0 max_temp=97.325 max_temp_at=338 max_forecast=100.000 … waited=133 held_back=116

## The protocol
A request is one line, and so is its reply: `OK …`, or `ERR word explanation` (src/refusal.stet lists
most of the words). Units are grams, °C, joules and seconds, and grams and degrees take up to three decimals.
They may have an exponent, as in `1e3`, and are never rounded. Other numbers are whole, with no exponent.
A name is 1 to 32 of `a-z`, `0-9`, `-` and `_`.

| Request | What it does |
|-|-|
| `NEW name [key=value ...]` | Makes a vessel, with its feed closed, its stirrer stopped and its jacket at `start` |
| `FEED name grams-per-second` | Opens the feed, or closes it with 0. An open or waiting feed can always be turned down |
| `PORTION name grams` | Tips in that much at once, from 0.001 to 10^7, or refuses all of it. No time passes |
| `PORTION name grams AFTER fed` | The same, but only if the vessel's saved `fed` is exactly that, from 0 to 10^7. It's safe to repeat |
| `STIR name percent` | Sets the stirrer, from 0 to 100. While there may be a layer, it can't be turned up past 30 |
| `JACKET name degrees` | Sets the jacket, from -50 to the limit. `OFF` in place of degrees is a total cooling failure |
| `QUENCH name` | Destroys what hasn't reacted, and ends the feed for good |
| `AUTO name ON`, `AUTO name OFF` | With it on, the feed is cut or waits, and the jacket is held back. It begins off |
| `RUN name FOR seconds`, `RUN name TO second` | Moves the vessel's clock, by up to 86,400 s. Nothing else does |
| `RUN … UNTIL grams` | Either run, but it stops as soon as the feed is closed and `unreacted` is at most that, from 0 to 10^7 |
| `STATUS name` | What the controller knows. It's also the reply to each request above |
| `SUMMARY name` | The worst that a status would have shown, and how long the batch was delayed |
| `INSIDE name` | Where the ingredient really is: `layer`, `mixed`, `reacted` and `quenched` |
| `RECIPE name`, `DROP name`, `LIST`, `HELP` | Show a recipe, delete a vessel, name the vessels, list the requests |

A status has `time`, `temp`, `forecast`, `limit`, the estimates `unreacted` and `possible_layer`, the
totals `fed`, `stock` (still to feed) and `removed` (joules), `stirrer`, `jacket`, `quenched_at` and `auto`.
It ends with `feed=open` or `feed=slowed` and the next second's `rate`, with just `feed=waiting`, or
with `feed=closed`, its `cause` (`command`, `complete`, `limit`, `stirrer`, `cooling` or `quench`) and
`since`. While the jacket is held back, `jacket` is still its setting, and `removed` is what crossed.

With `AUTO` on, a dose that doesn't fit is cut to the most whole milligrams that do, so long as the forecast
is at least a tenth of the margin below the limit. The status then shows `feed=slowed` with that `rate`, and
your own rate is kept. With less room, or if no milligram fits, the feed waits. So a jacket that's within
a tenth of the margin of the limit can still keep it waiting for good: lower the jacket, or turn the feed down.

A portion comes out of `stock`, counts in `fed`, and lands on top of the batch as feed does. It's never
slowed, trimmed or saved for later, with `AUTO` on or off. It's refused with the first of these that
applies: `ERR fed` if `fed` isn't the amount given with `AFTER`, `ERR quenched`, `ERR complete` if there's
no stock left, `ERR stock` if it's more than the stock, and `ERR limit` if it would take the forecast past
the limit. The feed needn't be open, and an open one carries on under its usual rules. Stir first, since a
portion is a layer until it's mixed in.

A summary has `max_temp`, `max_forecast` and `max_unreacted`, each followed by the first second that
showed it, as in `max_temp_at`. `waited` counts the seconds that began with the feed waiting, and
`held_back` those in which the jacket gave less heat than it would have. It covers the seconds from
`from` on. That's 0, unless the vessel was saved before there were summaries. Once this program has
opened such a data folder, or run a vessel in any, going back to an earlier one takes a backup.

Give `UNTIL` a little more than 0. The thermometer's rounding can keep `unreacted` up to 0.2 g too high
for good in the standard recipe, and a run that never gets down to its amount takes all of its seconds.

A command is on disk before its `OK`, and a refused one changes nothing. After `ERR down` or no reply
it may or may not have happened, so use `RUN … TO` and `PORTION … AFTER`, and repeat the same line until
it gets another reply. A request that you abandoned may still run later, and one that got `ERR down` may
show only after a restart. So looking at `fed` never makes a plain `PORTION` safe to repeat.

`ERR fed` on a repeat means that the portion is in, provided that `AFTER` was right and nothing else has
added to `fed`, such as a run with the feed open or another client's portion. A vessel that's dropped and
made again is a new batch, which can take the same portion.

Requests may be sent together, and each gets its reply before the next one runs. So stay to read the
replies: if you hang up, the rest may or may not run. Closing just the sending side is fine, but end the
last line with a newline. An unfinished line doesn't run, and unless it's blank it gets `ERR cut`, after the
earlier replies. The server closes the connection after `ERR cut`, `ERR down`, `ERR unknown`, `ERR long` and
`ERR busy`.

| Recipe key | Default | Range | Meaning |
|-|-|-|-|
| `charge` | 40000 | 0.001 to 10^7 | grams of ingredient to feed |
| `heat` | 2000 | 1 to 20000 | J released by each gram |
| `half_life` | 1800 | 1 to 10^9 | seconds for half to react, at 25 °C and fully stirred |
| `doubling` | 8 | 1 to 100 | degrees that double the reaction's speed |
| `capacity` | 400000 | 1 to 10^8 | J to warm the batch by a degree |
| `cooling` | 1500 | 1 to `capacity` | W through the jacket per degree of difference, fully stirred |
| `mixing` | 100 | 0.001 to 10^7 | grams of a layer that full stirring mixes in each second |
| `start` | 60 | -50 to below `limit` | the first temperature |
| `limit` | 100 | up to 400 | the temperature that must never be passed |
| `margin` | 10 | 1 to 100 | degrees below the limit at which the feed starts to slow |

## What's proved, and what's tested
These are proved of a batch, for every recipe and any sequence of commands.

**The limit**
- The batch never passes its limit, and wouldn't if all that's really unreacted reacted with no cooling.
- The forecast is the temperature that a cooling failure would really bring, or 0.001 °C more.
- The estimate is never below what's really unreacted, and is over by at most 1 mg plus what would warm
  the batch by 0.001 °C.
- Only `QUENCH` and `RUN` can quench a batch. A run does so only with `AUTO` off, in a second when the
  jacket warmed the batch, and only if a cooling failure would then have passed the limit. A quench is
  final.
- With `AUTO` on, the jacket is held back only if its warming would take the forecast past the limit, and
  then gives all the heat that fits. Cooling, and a quenched batch's jacket, are never held back.

**Feed and portions**
- What was fed, portions included, equals layer + mixed + reacted + quenched, to the milligram, and
  never exceeds the charge.
- No feed goes in that would take the forecast past the limit. `FEED` gets `ERR limit` only if a second
  of it would.
- Within the margin, the feed slows in proportion to the room that's left, to no less than a tenth,
  though a dose that's cut, or the last of the charge, may be less.
- With `AUTO` on, the limit never closes the feed, which keeps its rate. A dose that doesn't fit is cut to
  the most that does, just when a milligram fits and the forecast is at least a tenth of the margin below
  the limit. Otherwise the feed waits, and may do so for good. That a fast feed finishes is only tested.
- With `AUTO` off, no dose is cut. `AUTO name OFF` closes a feed that's waiting or cut, and no other.
- The feed is closed whenever the stirrer is stopped, the cooling is off or the batch is quenched. A
  closed feed adds nothing, and stays closed, with its first cause, until the next `FEED`. An open or
  waiting one closes only for the cause that it then shows.
- A portion goes in whole, to the milligram, or is refused and changes nothing. It's refused just when
  `fed` isn't its `AFTER`, the batch is quenched, the stock is gone or too little, or the forecast would
  pass the limit, and for the first of those. So a stopped stirrer or failed cooling doesn't keep it out.
- Once a portion with `AFTER` has gone into a batch, that batch refuses it for good.
- A portion lands in the layer, and no time passes. An open feed keeps its rate, unless the stock is now
  gone or, with `AUTO` off, its next second's feed no longer fits.

**Commands and runs**
- The stirrer is never turned up past 30% over a layer, though one that's already faster isn't slowed.
  While it turns, `possible_layer` is used up as fast as it mixes.
- A command sets what it names, and changes no other setting, except to close the feed. One that's
  refused changes nothing.
- A batch never refuses `FEED name 0`, `STIR name 0`, `JACKET name OFF`, `QUENCH`, `AUTO` or `RUN … FOR`.
- An open or waiting feed takes any rate up to the one that it has, and that never makes it start to wait.
- A batch refuses any other rate just when it's quenched, the stock is gone, the stirrer is stopped, the
  cooling is off or the limit forbids it. It refuses `STIR` only over a possible layer, `JACKET` only above
  the limit, and `RUN … TO` only for a second that has passed or is more than a day ahead.
- A run gives the same batch however it's split up. In each second, the feed lands, is stirred, reacts
  and is cooled, in that order. Mixing, settling and a jacket that isn't held back go at the rates in
  NOTES.md, and the jacket's effect rises evenly with the stirrer's speed.
- What's due to react in a second is counted in tiny parts of a milligram, and none is lost or added.
  Whole milligrams react, and the rest is carried to the next second. The amount that's due is only tested.
- A run stops early only for `UNTIL`, at the first second when the feed is closed and the estimate is
  at most that amount.

**The summary**
- It never shows less than the present readings, or than it has before. A maximum rises only to a higher
  reading, after a second or a portion, and takes that time. `waited` and `held_back` count just the
  seconds when the feed waited or the jacket was held back.
- A vessel that was saved before there were summaries keeps all that it had. `AUTO` is off, and its
  summary begins at its time and readings. Reading it from the earlier program's files is only tested.

These are proved of the server, from a request that has been parsed, and trusting the store's library:
- A `NEW`, `DROP` or command that succeeds was carried out as asked, on the vessel that it names, and the
  store has reported it saved. A request that's sent again counts as a new one, so a portion
  without `AFTER` can go in twice.
- Short of dropping a vessel, no change alters its recipe, undoes its quench, or lowers its clock, its
  summary or what was fed, reacted or quenched. That's also checked at each save.

Numbers are proved to stay in range, but for two kinds that are checked at run time, where a failure
would undo the command: the amount that reacts, which is worked out in floats, and a clock or a
summary's count that reaches 2^56 seconds.

The rest is only tested:
- How much is due to react in a second. That it's more than nothing, and at most what's mixed, is checked
  on every call. Tests compare it with the first-order law, at every speed of the stirrer and for generated
  recipes, and check that what reacts over a run is within 2 mg of the law's total, for amounts of every size.
- That a line is parsed as it was meant, that a reply shows the values that were proved, and that a
  request that wasn't done, or a line that wasn't finished, gets `ERR`.
- That the server runs each line just once, doesn't turn a good request away without reason, and makes no
  change beside the one that was asked for.
- That what was confirmed survives restarts, power failures and disk faults, so that a portion with
  `AFTER` goes in once through those too, and that `ERR fed` never rests on a change that isn't saved.
- Clients acting at once, and the limits on lines, connections, silence and memory.

## The code
In src/, vessel.stet is the physics, controller.stet sees only the instruments, and batch.stet joins
them under the rules, keeping summary.stet's record as it goes. protocol.stet, commands.stet and
report.stet turn a line into a reply, state.stet has what's saved, batch_v1.stet reads older vessels,
and talk.stet serves a connection.
