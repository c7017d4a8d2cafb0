// Amounts are whole numbers of small units, so that totals are exact. The units fit together with
// no factors: mg × J/g = mJ, m°C × J/K = mJ, and m°C × W/K = mJ each second.

pub const max_mass = 10_000_000_000  // ten tonnes
pub const min_temperature = -50_000
pub const max_temperature = 400_000

pub type Mass = Int where 0 <= it <= max_mass  // mg
pub type Temperature = Int where min_temperature <= it <= max_temperature  // m°C
pub type Speed = Int where 0 <= it <= 100  // percent of the stirrer's full speed

// In mJ. The range has room for the largest recipe's heat.
pub const max_energy = 1_000_000_000_000_000
pub type Energy = Int where -max_energy <= it <= max_energy

// The protocol's grams and degrees have three places.
type Thousandths = Decimal(3)

// Reads "1.5" as 1500.
pub fn read_thousandths(text: Str) -> Int? { Thousandths.read(text)?.units }

// Shows 1500 as "1.500".
pub fn thousandths(amount: Int) -> Text { Thousandths.units(amount).text() }

expect read_thousandths("-1.5") == -1500
expect read_thousandths("0.0001") is none
expect thousandths(-5) == "-0.005"
