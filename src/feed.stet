// The feed's valve, and the rule by which it closes of its own accord.
import ./controller { Controller }
import ./recipe { PositiveMass, Recipe }

// Why the feed was closed.
pub type Cause =
  | command   // It was told to close, or has never been opened.
  | complete  // The whole charge is in.
  | limit     // With any more, a cooling failure would have passed the limit.
  | stirrer   // The stirrer stopped.
  | cooling   // The cooling failed.
  | quench    // The batch was quenched.

// A feed that has closed stays closed until it's commanded to open. The rate is in mg each second.
// One that's waiting for room below the limit is still open (see `Batch.is_waiting`).
pub type Feed = open(rate: PositiveMass) | closed(cause: Cause, at: Size)

// A feed that's already closed keeps its first cause.
pub fn Feed.shut(edit self, cause: Cause, time: Size) {
  if self is :open(_) { self = :closed(cause, time) }
}

// Whether this is `earlier` after it was closed for `cause` at `time`, if it was still open.
pub spec fn Feed.is_shut_from(self, earlier: Feed, cause: Cause, time: Size) -> Bool {
  if earlier is :open(_) { self == :closed(cause, time) } else { self == earlier }
}

// What this becomes once the controller has looked at it at `time`. It closes if it has nothing
// left to add, or if its next dose doesn't fit and AUTO is off.
pub spec fn Feed.unless_blocked(
  self,
  recipe: Recipe,
  controller: Controller,
  is_auto: Bool,
  time: Size,
) -> Feed {
  require controller.fed <= recipe.charge

  match self {
    :open(_) if controller.fed == recipe.charge => :closed(:complete, time)
    :open(rate) if not is_auto and not controller.dose_fits(recipe, rate) => :closed(:limit, time)
    else => self
  }
}

pub fn Feed.close_if_blocked(
  edit self,
  recipe: Recipe,
  controller: Controller,
  is_auto: Bool,
  time: Size,
) {
  proved require controller.fed <= recipe.charge
  claim self == (old self).unless_blocked(recipe, controller, is_auto, time)

  if controller.fed == recipe.charge { @shut(:complete, time) }
  if not is_auto { @close_if_no_room(recipe, controller, time) }
}

pub fn Feed.close_if_no_room(edit self, recipe: Recipe, controller: Controller, time: Size) {
  proved require controller.fed <= recipe.charge

  if self is :open(rate) and not controller.dose_fits(recipe, rate) { @shut(:limit, time) }
}
