# Cooled Batch Reactor
A TCP server that simulates stirred vessels, in which an invented ingredient is fed in, reacts and
releases heat. Each vessel's controller compares the heat removed with the ingredient added, to
estimate how much hasn't reacted. From that it *forecasts* the temperature that a total cooling
failure would bring, and:

- **slows** the feed once the forecast is within `margin` of the limit,
- **stops** it if the next second's feed would take the forecast past the limit, and
- **quenches** the batch if the forecast passes the limit anyway, because the jacket warmed it.

It's a simple model for exploring, and not for running a real plant. NOTES.md lists what it assumes.

## Running it
    stet build
    tmp/main --listen 127.0.0.1:7400 --data data

Vessels are saved in the `--data` folder. There's no sign-in, so anyone who can connect can command
or drop any vessel. Connect with any line client, such as `nc`. Here a cold batch builds up 18 kg
of ingredient while its thermometer hardly moves, and then loses its cooling (`…` marks a cut):

    NEW a start=5
    OK time=0 temp=5.000 forecast=5.000 limit=100.000 …
    STIR a 100
    OK … stirrer=100 …
    FEED a 20
    OK … feed=open rate=20.000
    RUN a TO 900
    OK time=900 temp=6.227 forecast=92.841 … feed=slowed rate=14.318
    RUN a TO 1500
    OK time=1500 temp=6.869 forecast=99.783 limit=100.000 unreacted=18582.709 … feed=closed cause=limit since=1470
    FEED a 500
    ERR limit with that feed, a cooling failure would pass the limit
    JACKET a OFF
    OK … jacket=off …
    RUN a FOR 3600
    OK time=5100 temp=99.782 forecast=99.783 …

## The protocol
A request is one line, and so is its reply: `OK …`, or `ERR word explanation` (src/refusal.stet lists
the words). Units are grams, °C, joules and seconds, and grams and degrees take up to three decimals.
A name is 1 to 32 of `a-z`, `0-9`, `-` and `_`.

| Request | What it does |
|-|-|
| `NEW name [key=value ...]` | Makes a vessel, with its feed closed, its stirrer stopped and its jacket at `start` |
| `FEED name grams-per-second` | Opens the feed, or closes it with 0 |
| `STIR name percent` | Sets the stirrer, from 0 to 100. While there may be a layer, it can't be turned up past 30 |
| `JACKET name degrees` | Sets the jacket, from -50 to the limit. `OFF` in place of degrees is a total cooling failure |
| `QUENCH name` | Destroys what hasn't reacted, and ends the feed for good |
| `RUN name FOR seconds`, `RUN name TO second` | Moves the vessel's clock, by up to 86,400 s. Nothing else does |
| `STATUS name` | What the controller knows. It's also the reply to each request above |
| `INSIDE name` | Where the ingredient really is: `layer`, `mixed`, `reacted` and `quenched` |
| `RECIPE name`, `DROP name`, `LIST`, `HELP` | Show a recipe, delete a vessel, name the vessels, list the requests |

A status has `time`, `temp`, `forecast`, `limit`, the estimates `unreacted` and `possible_layer`, the
totals `fed`, `stock` (still to feed) and `removed` (joules), `stirrer`, `jacket` and `quenched_at`.
It ends with `feed=open` or `feed=slowed` and the next second's `rate`, or with `feed=closed`, its
`cause` (`command`, `complete`, `limit`, `stirrer`, `cooling` or `quench`) and `since`.

A command is on disk before its `OK`, and a refused one changes nothing. After `ERR down` or no reply
it may or may not have happened, so use `RUN … TO`, which is safe to repeat. The server closes the
connection after `ERR down`, `ERR unknown`, `ERR long` and `ERR busy`.

| Recipe key | Default | Range | Meaning |
|-|-|-|-|
| `charge` | 40000 | 0.001 to 10^7 | grams of ingredient to feed |
| `heat` | 2000 | 1 to 20000 | J released by each gram |
| `half_life` | 1800 | 1 to 10^9 | seconds for half to react, at 25 °C and fully stirred |
| `doubling` | 8 | 1 to 100 | degrees that double the reaction's speed |
| `capacity` | 400000 | 1 to 10^8 | J to warm the batch by a degree |
| `cooling` | 1500 | 1 to `capacity` | W through the jacket per degree of difference, fully stirred |
| `mixing` | 100 | 0.001 to 10^7 | grams of a layer that full stirring mixes in each second |
| `start` | 60 | -50 to below `limit` | the first temperature |
| `limit` | 100 | up to 400 | the temperature that must never be passed |
| `margin` | 10 | 1 to 100 | degrees below the limit at which the feed starts to slow |

## What's proved, and what's tested
These are proved of src/batch.stet, for every recipe and any sequence of commands:
- No feed goes in that would take the forecast past the limit. A request for feed is refused on
  account of the limit only if a second of it would.
- The batch never passes its limit, and wouldn't if all that's really unreacted reacted with no cooling.
- The estimate is never below what's really unreacted, and is over by at most 1 mg plus what would warm
  the batch by 0.001 °C. The forecast is that worst temperature, or 0.001 °C more.
- The feed is closed whenever the stirrer is stopped, the cooling is off or the batch is quenched, and
  a closed feed adds nothing.
- The stirrer is never turned up past 30% over a layer.
- What was fed equals layer + mixed + reacted + quenched, to the milligram, and never exceeds the charge.
- The controller quenches only in a second when the jacket warmed the batch, and only if a cooling
  failure would then have passed the limit.

The rest is only tested: the speeds of reaction, mixing and cooling, how much the feed slows, that the
controller releases the stirrer once a layer is gone, parsing and replies, clients acting at once, and
that totals survive restarts, power failures and disk faults. That numbers stay in range is checked at
run time, where a failure would undo the command, and is tested at the ends of the recipe's ranges.

## The code
In src/, vessel.stet is the physics, controller.stet sees only the instruments, and batch.stet joins
them under the rules. protocol.stet, commands.stet and report.stet turn a line into a reply, state.stet
has what's saved, and talk.stet serves a connection.
