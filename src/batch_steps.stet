// The steps that commands share with a second. They take a batch's fields, since a batch can't be
// passed to a function while it's partway through a change and doesn't meet its claims.
part of batch

inline fn pour(edit vessel: Vessel, edit controller: Controller, amount: Mass) {
  vessel.pour(amount)
  controller.record_feed(amount)
}

fn carry_out_quench(edit feed: Feed, edit vessel: Vessel, edit controller: Controller, time: Size) {
  proved require vessel.total() <= max_mass
  claim feed.is_shut_from(old feed, :quench, time) and controller.quenched_at == time
  claim vessel.quenched == old vessel.quenched + old vessel.layer + old vessel.mixed

  feed.shut(:quench, time)
  vessel.quench()
  controller.record_quench(time)
}

// This ends a portion or a second. The summary takes in the readings, and a blocked feed closes.
inline fn review(
  edit summary: Summary,
  edit feed: Feed,
  recipe: Recipe,
  vessel: Vessel,
  controller: Controller,
  is_auto: Bool,
  time: Size,
) {
  summary.record(time, controller.readings(recipe, vessel.temperature(recipe)))
  feed.close_if_blocked(recipe, controller, is_auto, time)
}
