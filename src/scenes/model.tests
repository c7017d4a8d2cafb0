// Compares the server with a plain map of batches, which has no store and no network.
import server/scenarios
import ../batch { Batch }
import ../commands
import ../main { restart_after_power_loss, send, with_server }
import ../protocol
import ../refusal { Refusal }
import ../report

with scenarios

type Order =
  | new
  | drop
  | status
  | summary
  | inside
  | feed(u16)
  | portion(u16)
  | stir(u8)
  | jacket(i8)
  | off
  | quench
  | auto(Bool)
  | run(u8)
  | run_until(u8, u16)

type Action = ask(is_first: Bool, order: Order) | lose_power
type Actions = List<Action> where it.size <= 24

fn request_for(name: Str, order: Order) -> Text {
  match order {
    :new => "NEW {name} start=0"
    :drop => "DROP {name}"
    :status => "STATUS {name}"
    :summary => "SUMMARY {name}"
    :inside => "INSIDE {name}"
    :feed(rate) => "FEED {name} {rate}"
    :portion(grams) => "PORTION {name} {Int(grams) + 1}"
    :stir(speed) => "STIR {name} {speed % 101}"
    :jacket(degrees) => "JACKET {name} {max(degrees, -50)}"
    :off => "JACKET {name} OFF"
    :quench => "QUENCH {name}"
    :auto(is_on) => "AUTO {name} {if is_on { "ON" } else { "OFF" }}"
    :run(seconds) => "RUN {name} FOR {seconds}"
    :run_until(seconds, grams) => "RUN {name} FOR {seconds} UNTIL {grams}"
  }
}

// What a server with no store and no network would put after "OK".
fn plain_reply(edit batches: Map<Text, Batch>, request: protocol.Request) -> Text fails Refusal {
  match request {
    :new(name, recipe) => {
      if batches.has(name) { fail Refusal.exists }
      batches[name] = Batch(recipe)
      " {report.status_line(batches[name])}"
    }
    :command(name, command) => {
      edit batch = batches.get(name) else fail Refusal.missing
      commands.apply(edit batch, command)
      " {report.status_line(batch)}"
    }
    :status(name) => " {report.status_line(batches.get(name) else fail Refusal.missing)}"
    :summary(name) =>
      " {report.summary_line((batches.get(name) else fail Refusal.missing).summary)}"
    :inside(name) => " {report.inside_line(batches.get(name) else fail Refusal.missing)}"
    :drop(name) => {
      _ = batches.swap_remove(name) else fail Refusal.missing
      ""
    }
    :recipe(_) | :list | :help => panic("no order asks for this")
  }
}

test "through any requests and power failures, the server agrees with a plain map" (
  actions: Actions,
) {
  with_server(() => {
    var batches = Map<Text, Batch>(), restarts = 0
    loading: List<Action> =
      [Order.new, :stir(100), :feed(200), :run(95)].map(order => Action.ask(true, order))
    for action in loading + actions {
      if action is :ask(is_first, order) {
        line = request_for(if is_first { "a" } else { "b" }, order)
        request = protocol.parse(line)
        expected = ("OK{plain_reply(edit batches, request)}") catch e {
          "ERR {e.name} {e.explanation}"
        }

        expect send("client-{restarts}", line) == expected
      } else {
        restart_after_power_loss()
        restarts += 1
      }

      for name, batch in batches {
        expect send("client-{restarts}", "STATUS {name}") == "OK {report.status_line(batch)}"
      }
    }
  })
}
