# Cooled Batch Reactor
When a reaction runs cold or its stirrer stops, the ingredient that's being added can build up unnoticed,
and then release its heat all at once. This program lets a mixing engineer explore that with invented
substances. It's a TCP server that simulates stirred, cooled vessels, and you command each one's feed,
stirrer and cooling jacket with lines of text.

Each vessel's controller compares the heat removed with the ingredient added, to estimate how much hasn't
reacted. From that it *forecasts* the temperature that a total cooling failure would bring, and it:

- **slows** the feed once the forecast is within a margin of the temperature limit,
- **stops** it if the next second's feed, or *dose*, would take the forecast past the limit, and
- **quenches** the batch, which destroys what hasn't reacted, if the jacket warms it so much that the
  forecast passes the limit anyway.

It's a simple model for exploring, and not for running a real plant. NOTES.md lists what it assumes.

## Running a batch
Build the server and start it. It saves its vessels in the `--data` folder.

    stet build
    tmp/main --listen 127.0.0.1:7400 --data data

In another terminal, connect with any line client.

    nc 127.0.0.1 7400

In the examples, you type each line that doesn't begin with `OK` or `ERR`, and the line below it is the
reply. A `…` stands for fields that are left out here.

### A first batch
This makes a vessel named `b`, stirs it at full speed, and feeds it 10 g of ingredient each second. Its clock
moves only when you run it. The first run takes ten simulated minutes, and the second goes on until all
40 kg are in and at most 1 g is unreacted.

    NEW b
    OK time=0 temp=60.000 forecast=60.000 limit=100.000 …
    STIR b 100
    OK … stirrer=100 …
    FEED b 10
    OK … feed=open rate=10.000
    RUN b FOR 600
    OK time=600 temp=72.238 forecast=74.450 limit=100.000 unreacted=442.321 …
    RUN b FOR 86400 UNTIL 1
    OK time=4354 temp=64.128 … fed=40000.000 … feed=closed cause=complete since=4000
    SUMMARY b
    OK from=0 max_temp=73.284 max_temp_at=2735 max_forecast=75.239 …

### A batch that's too cold
Here 18 kg of ingredient build up while the thermometer hardly moves, so the controller slows the feed and
then stops it. The cooling then fails, and the batch heats up as far as was forecast.

    NEW a start=5
    OK time=0 temp=5.000 forecast=5.000 limit=100.000 …
    STIR a 100
    OK … stirrer=100 …
    FEED a 20
    OK … feed=open rate=20.000
    RUN a TO 900
    OK time=900 temp=6.226 forecast=92.842 … feed=slowed rate=14.316
    RUN a TO 1500
    OK time=1500 temp=6.869 forecast=99.774 limit=100.000 unreacted=18580.967 … feed=closed cause=limit since=1469
    FEED a 500
    ERR limit with that feed, a cooling failure would pass the limit
    JACKET a OFF
    OK … jacket=off …
    RUN a FOR 3600
    OK time=5100 temp=99.773 forecast=99.774 …

### A batch that runs unattended
Here a cold vessel is warmed and fed at once. `AUTO` makes the feed wait and holds the jacket back, so the
batch runs to its end. With `AUTO` off, it would be quenched at second 150.

    NEW d start=20
    OK time=0 temp=20.000 …
    AUTO d ON
    OK … auto=on feed=closed cause=command since=0
    STIR d 100
    OK … stirrer=100 …
    JACKET d 60
    OK … jacket=60.000 …
    FEED d 100
    OK … feed=open rate=100.000
    RUN d TO 200
    OK time=200 temp=46.866 forecast=100.000 … auto=on feed=waiting
    RUN d TO 20000 UNTIL 100
    OK time=1314 temp=96.500 … unreacted=84.886 … feed=closed cause=complete since=1312
    SUMMARY d
    OK from=0 max_temp=97.325 max_temp_at=338 max_forecast=100.000 … waited=133 held_back=116

## Warnings and limits
- **There's no sign-in.** Anyone who can connect can command or drop any vessel.
- **The estimate's error grows with `capacity` over `heat`.** The thermometer rounds to 0.001 °C, which can
  keep `unreacted` too high for good, by up to about `capacity` ÷ `heat` milligrams. That's 0.2 g in the
  standard recipe. With `capacity=100000000 heat=100` it's a kilogram, and a 500 g portion still shows as
  unreacted once all of it has reacted. So give `UNTIL` more than that error, since a run that never gets down
  to its amount takes all of its seconds.
- **`AUTO name OFF` can quench the batch a second later,** if the jacket was being held back. No field of the
  status says that it is. Set the jacket no higher than `temp` first.
- **A summary never shows a quench,** and its `max_forecast` never passes the limit. Look at `quenched_at` in
  the status.
- **With `AUTO` on, a feed can wait for good** under a jacket that's within a tenth of the margin of the limit.
  Lower the jacket, or turn the feed down.
- **A refusal doesn't stop the requests that were sent with it,** unless it closes the connection. If a script
  mistypes `AUTO name ON`, the rest of it runs with `AUTO` off. Where a request depends on an earlier one, read
  that one's reply first.
- **A plain `PORTION` is never safe to repeat.** Use `AFTER` (see When there's no reply).
- **A data file that's cut short after a crash loses confirmed commands.** The server starts with what's left,
  and only a line in its log says so. A crash alone loses nothing that was confirmed.
- **Going back to a build that lacks `AFTER` takes a backup,** once this one has run a vessel in the data
  folder, or has opened a folder from before there were summaries.

## The protocol
A request is one line, and so is its reply, which begins with `OK` or `ERR`. A vessel's name is 1 to 32 of
`a-z`, `0-9`, `-` and `_`. The units are grams, °C, joules and seconds. Grams and degrees take up to three
decimals, may have an exponent, as in `1e3`, and are never rounded. Other numbers are whole, with no exponent.

### Requests
The server understands these requests.

| Request | What it does |
|-|-|
| `NEW name [key=value ...]` | Makes a vessel, with its feed closed, its stirrer stopped and its jacket at `start` |
| `FEED name grams-per-second` | Opens the feed, or closes it with 0. An open or waiting feed can always be turned down |
| `PORTION name grams` | Tips in that much at once, from 0.001 to 10^7, or refuses all of it. No time passes |
| `PORTION name grams AFTER fed` | Does the same, but only if the vessel's saved `fed` is exactly that, from 0 to 10^7. It's safe to repeat |
| `STIR name percent` | Sets the stirrer, from 0 to 100. While there may be a layer, it can't be turned up past 30 |
| `JACKET name degrees` | Sets the jacket, from -50 to the limit. `OFF` in place of degrees is a total cooling failure |
| `QUENCH name` | Destroys what hasn't reacted, and ends the feed for good |
| `AUTO name ON`, `AUTO name OFF` | Switches `AUTO`, which begins off (see Running unattended) |
| `RUN name FOR seconds`, `RUN name TO second` | Moves the vessel's clock, by up to 86,400 s. Nothing else does |
| `RUN … UNTIL grams` | Does either run, but stops as soon as the feed is closed and `unreacted` is at most that, from 0 to 10^7 |
| `STATUS name` | Shows what the controller knows. That's also the reply to each request above |
| `SUMMARY name` | Shows the worst that a status would have shown, and how long the batch was delayed |
| `INSIDE name` | Shows where the ingredient really is: `layer`, `mixed`, `reacted` and `quenched` |
| `RECIPE name` | Shows the vessel's recipe |
| `DROP name` | Deletes the vessel |
| `LIST` | Names the vessels |
| `HELP` | Lists the requests |

### Recipes
A vessel's recipe describes its ingredient and its equipment, and can't change once it's made. Give `NEW` any
of these keys, as in `NEW a start=5 heat=900`. The defaults make up the standard recipe.

| Recipe key | Default | Range | Meaning |
|-|-|-|-|
| `charge` | 40000 | 0.001 to 10^7 | grams of ingredient to feed |
| `heat` | 2000 | 1 to 20000 | J released by each gram |
| `half_life` | 1800 | 1 to 10^9 | seconds for half to react, at 25 °C and fully stirred |
| `doubling` | 8 | 1 to 100 | degrees that double the reaction's speed |
| `capacity` | 400000 | 1 to 10^8 | J to warm the batch by a degree |
| `cooling` | 1500 | 1 to `capacity` | W through the jacket per degree of difference, fully stirred |
| `mixing` | 100 | 0.001 to 10^7 | grams of a layer that full stirring mixes in each second |
| `start` | 60 | -50 to below `limit` | the first temperature |
| `limit` | 100 | up to 400 | the temperature that must never be passed |
| `margin` | 10 | 1 to 100 | degrees below the limit at which the feed starts to slow |

### The status
A status has the readings `time` and `temp`, the `forecast` and its `limit`, and the estimates `unreacted` and
`possible_layer`. A *layer* is ingredient that lies unmixed on top of the batch. Next come the totals `fed`,
`stock` (what's still to feed) and `removed` (the joules that the jacket took), and then `stirrer`, `jacket`,
`quenched_at` and `auto`. It ends with the feed, in one of these ways:

- `feed=open` or `feed=slowed` is followed by the next second's `rate`.
- `feed=waiting` means that the next dose doesn't fit below the limit. The feed goes on once it fits or is cut.
- `feed=closed` is followed by its `cause` and by `since`, the second when it closed. The cause is `command`,
  `complete`, `limit`, `stirrer`, `cooling` or `quench`.

### Running unattended
With `AUTO` on, the limit delays a batch and doesn't end it. The jacket is held back where the batch would have
been quenched. The status's `jacket` is then still its setting, and `removed` is the heat that really crossed.

A dose that doesn't fit is cut to the most whole milligrams that do, so long as the forecast is at least a
tenth of the margin below the limit. The status then shows `feed=slowed` with that `rate`, and your own rate is
kept. With less room, or if no milligram fits, the feed waits. `AUTO name OFF` at once closes a feed that's
waiting or cut, with `cause=limit`, and `AUTO name ON` reopens nothing.

### Portions
A portion is a weighed amount that's tipped in at once. It comes out of `stock`, counts in `fed`, and lands on
top of the batch as feed does. It's never slowed, trimmed or saved for later, with `AUTO` on or off. The feed
needn't be open, and an open one carries on under its usual rules. Stir first, since a portion is a layer until
it's mixed in.

If a portion is refused, it gets the first of these that applies: `ERR fed`, `ERR quenched`, `ERR complete`,
`ERR stock` and `ERR limit`.

### The summary
A summary has `max_temp`, `max_forecast` and `max_unreacted`, each followed by the first second that
showed it, as in `max_temp_at`. `waited` counts the seconds that began with the feed waiting, and
`held_back` those in which the jacket gave less heat than it would have. It covers the seconds from
`from` on. That's 0, unless the vessel was saved before there were summaries.

### Errors
An error is `ERR`, one of these words and an explanation. Except after `ERR down`, the request changed nothing.

| Word | What it means | Closes the connection |
|-|-|-|
| `unknown` | The line doesn't begin with a request's word, or isn't UTF-8 | yes |
| `down` | The disk failed, so the command may or may not have been saved | yes |
| `cut` | The last line had no newline, so it didn't run | yes |
| `long` | The line had more than 1,024 bytes | yes |
| `busy` | The server is short of connections or memory | yes |
| `args` | The arguments don't fit the request | no |
| `bad` | A name or a number is malformed or out of range | no |
| `recipe` | `start` isn't below `limit`, or `cooling` is more than `capacity` | no |
| `exists` | A vessel already has that name | no |
| `missing` | There's no such vessel | no |
| `full` | There's no room for another vessel | no |
| `fed` | The vessel's `fed` isn't the amount given with `AFTER` | no |
| `complete` | The whole charge has been fed, so there's no stock left | no |
| `stock` | The portion is more than the stock that's left | no |
| `past` | The vessel's clock is already past that second | no |
| `limit` | The feed or the portion would take the forecast past the limit | no |
| `stirrer` | The feed can't open while the stirrer is stopped | no |
| `layer` | There may be a layer, so the stirrer can't be turned up past 30 | no |
| `cooling` | The feed can't open while the cooling is off | no |
| `hot` | The jacket can't be hotter than the limit | no |
| `quenched` | The batch has been quenched, so nothing more can go in | no |

### Sending requests together
Requests may be sent together, and each gets its reply before the next one runs. So stay to read the
replies, because if you hang up, the rest may or may not run. Closing just the sending side is fine, but end the
last line with a newline. An unfinished line doesn't run, and unless it's blank it gets `ERR cut`, after the
earlier replies.

### When there's no reply
A command is on disk before its `OK`. After `ERR down` or no reply it may or may not have happened, so use
`RUN … TO` and `PORTION … AFTER`, and repeat the same line until it gets another reply. A request that you
abandoned may still run later, and one that got `ERR down` may show only after a restart. So looking at `fed`
never makes a plain `PORTION` safe to repeat.

`ERR fed` on a repeat means that the portion is in, provided that `AFTER` was right and nothing else has
added to `fed`, such as a run with the feed open or another client's portion. A vessel that's dropped and
made again is a new batch, which can take the same portion.

## What's proved, and what's tested
`stet prove` checks the proofs, and `stet test --scripts` runs the tests. The first four lists are proved of
a batch, for every recipe and any sequence of commands.

### The limit
- The batch never passes its limit, and wouldn't if all that's really unreacted reacted with no cooling.
- The forecast is the temperature that a cooling failure would really bring, or 0.001 °C more.
- The estimate is never below what's really unreacted, and is over by at most 1 mg plus what would warm
  the batch by 0.001 °C.
- Only `QUENCH` and `RUN` can quench a batch. A run does so only with `AUTO` off, in a second when the
  jacket warmed the batch, and only if a cooling failure would then have passed the limit. A quench is
  final.
- With `AUTO` on, the jacket is held back only if its warming would take the forecast past the limit, and
  then gives all the heat that fits. Cooling, and a quenched batch's jacket, are never held back.

### Feed and portions
- What was fed, portions included, equals layer + mixed + reacted + quenched, to the milligram, and
  never exceeds the charge.
- No feed goes in that would take the forecast past the limit. `FEED` gets `ERR limit` only if a second
  of it would.
- Within the margin, the feed slows in proportion to the room that's left, to no less than a tenth,
  though a dose that's cut, or the last of the charge, may be less.
- With `AUTO` on, the limit never closes the feed, which keeps its rate. A dose that doesn't fit is cut to
  the most that does, just when a milligram fits and the forecast is at least a tenth of the margin below
  the limit. Otherwise the feed waits, and may do so for good. That a fast feed finishes is only tested.
- With `AUTO` off, no dose is cut. `AUTO name OFF` closes a feed that's waiting or cut, and no other.
- The feed is closed whenever the stirrer is stopped, the cooling is off or the batch is quenched. A
  closed feed adds nothing, and stays closed, with its first cause, until the next `FEED`. An open or
  waiting one closes only for the cause that it then shows.
- A portion goes in whole, to the milligram, or is refused and changes nothing. It's refused just when
  `fed` isn't its `AFTER`, the batch is quenched, the stock is gone or too little, or the forecast would
  pass the limit, and for the first of those. So a stopped stirrer or failed cooling doesn't keep it out.
- Once a portion with `AFTER` has gone into a batch, that batch refuses it for good.
- A portion lands in the layer, and no time passes. An open feed keeps its rate, unless the stock is now
  gone or, with `AUTO` off, its next second's feed no longer fits.

### Commands and runs
- The stirrer is never turned up past 30% over a layer, though one that's already faster isn't slowed.
  While it turns, `possible_layer` is used up as fast as it mixes.
- A command sets what it names, and changes no other setting, except to close the feed. One that's
  refused changes nothing.
- A batch never refuses `FEED name 0`, `STIR name 0`, `JACKET name OFF`, `QUENCH`, `AUTO` or `RUN … FOR`.
- An open or waiting feed takes any rate up to the one that it has, and that never makes it start to wait.
- A batch refuses any other rate just when it's quenched, the stock is gone, the stirrer is stopped, the
  cooling is off or the limit forbids it. It refuses `STIR` only over a possible layer, `JACKET` only above
  the limit, and `RUN … TO` only for a second that has passed or is more than a day ahead.
- A run gives the same batch however it's split up. In each second, the feed lands, is stirred, reacts
  and is cooled, in that order. Mixing, settling and a jacket that isn't held back go at the rates in
  NOTES.md, and the jacket's effect rises evenly with the stirrer's speed.
- What's due to react in a second is counted in tiny parts of a milligram, and none is lost or added.
  Whole milligrams react, and the rest is carried to the next second. The amount that's due is only tested.
- A run stops early only for `UNTIL`, at the first second when the feed is closed and the estimate is
  at most that amount.

### The summary
- It never shows less than the present readings, or than it has before. A maximum rises only to a higher
  reading, after a second or a portion, and takes that time. `waited` and `held_back` count just the
  seconds when the feed waited or the jacket was held back.
- A vessel that was saved before there were summaries keeps all that it had. `AUTO` is off, and its
  summary begins at its time and readings. Reading it from the earlier program's files is only tested.

### The server
These are proved of the server, from a request that has been parsed, and trusting the store's library:
- A `NEW`, `DROP` or command that succeeds was carried out as asked, on the vessel that it names, and the
  store has reported it saved. A request that's sent again counts as a new one, so a portion
  without `AFTER` can go in twice.
- Short of dropping a vessel, no change alters its recipe, undoes its quench, or lowers its clock, its
  summary or what was fed, reacted or quenched. That's also checked at each save.

Numbers are proved to stay in range, but for two kinds that are checked at run time, where a failure
would undo the command: the amount that reacts, which is worked out in floats, and a clock or a
summary's count that reaches 2^56 seconds.

### What's only tested
The tests try these, but no proof covers them:
- How much is due to react in a second. That it's more than nothing, and at most what's mixed, is checked
  on every call. Tests compare it with the first-order law, at every speed of the stirrer and for generated
  recipes, and check that what reacts over a run is within 2 mg of the law's total, for amounts of every size.
- That a line is parsed as it was meant, that a reply shows the values that were proved, and that a
  request that wasn't done, or a line that wasn't finished, gets `ERR`.
- That the server runs each line just once, doesn't turn a good request away without reason, and makes no
  change beside the one that was asked for.
- That what was confirmed survives restarts, power failures and disk faults, so that a portion with
  `AFTER` goes in once through those too, and that `ERR fed` never rests on a change that isn't saved.
- Clients acting at once, and the limits on lines, connections, silence and memory.

## The code
The program is in src/.

- vessel.stet is the physics, and controller.stet works only from the instruments.
- batch.stet joins them, and states the rules that hold of every batch. Its methods are in batch_readings.stet,
  batch_commands.stet, batch_run.stet and batch_second.stet, which has a second's steps and the rule for each.
  batch_steps.stet has the steps that commands share with a second, and batch_v1.stet reads older vessels.
- feed.stet says when the feed closes, and summary.stet keeps the summary. recipe.stet and units.stet have the
  numbers' ranges.
- protocol.stet parses a line, commands.stet carries it out, report.stet words an `OK`, and refusal.stet has
  every `ERR`.
- state.stet has what's saved, talk.stet serves a connection, and main.stet starts the server.

A module's own tests are beside it. Those in src/scenes/ run the whole server on a simulated network and disk,
with a file for each subject, and share the helpers in src/main.tests. They also run this page's examples.
test/run.py tries the built program at its largest sizes, and on data that earlier builds saved.
