// What the controller works out from its instruments: the feed meter, the jacket's heat meter and
// the thermometer. It can't see inside the vessel, and knows nothing of how fast the reaction goes.
import server/store
import ./recipe { Recipe }
import ./units { Energy, Mass }

pub type Controller { pub readonly fed: Mass = 0, pub readonly removed: Energy = 0 }

pub Controller is store.Row

pub fn Controller.new() -> Controller { Controller {} }

pub fn Controller.record_feed(edit self, dose: Mass) { @fed += dose }

pub fn Controller.record_cooling(edit self, removed: Energy) { @removed += removed }

// All the heat that the ingredient brought and the jacket hasn't removed. It has either warmed the
// batch already, or is still to be released.
fn Controller.unremoved_heat(self, recipe: Recipe) -> Int { @fed * recipe.heat - @removed }

// Estimates the mg that haven't reacted. The thermometer rounds down, so any error is upward.
pub fn Controller.unreacted(self, recipe: Recipe, temperature: Int) -> Int {
  warming = recipe.capacity * (temperature - recipe.start)
  min((@unremoved_heat(recipe) - warming).ceil_div(recipe.heat), @fed)
}

// The temperature that a total cooling failure would bring, rounded up. That's the present one plus
// the rise from what's unreacted. The thermometer's reading cancels out of that sum, and is left
// out so that its rounding can't nudge a batch over the limit.
pub fn Controller.forecast(self, recipe: Recipe) -> Int {
  recipe.start + @unremoved_heat(recipe).ceil_div(recipe.capacity)
}
