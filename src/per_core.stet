// How a product that's licensed by the core counts units.
import error
import json { Json }

pub type Cores = Int where 1 <= it <= 1_024

pub data PerCore is Json { cores_per_unit: Cores, minimum_cores: Cores }

pub fn PerCore.units_for(self, cores: Cores) -> Int {
  // They pay for every core and for the minimum, and one fewer wouldn't.
  claim result * @cores_per_unit >= cores and result * @cores_per_unit >= @minimum_cores
  claim (result - 1) * @cores_per_unit < max(cores, @minimum_cores)

  max(cores, @minimum_cores).ceil_div(@cores_per_unit)
}

// How many units an installation needs. `per_core` is its product's.
pub fn units_needed(per_core: PerCore?, cores: Cores?) -> Int {
  claim succeeds == ((per_core is none) == (cores is none))
  claim if succeeds and per_core is none { result == 1 }
  claim if succeeds and per_core is some(terms) and cores is some(count) {
    result == terms.units_for(count)
  }

  match (per_core, cores) {
    (none, none) => 1
    (some(terms), some(count)) => terms.units_for(count)
    (some(_), none) => fail error.bad_request("It's licensed by the core.", code: "cores_required")
    (none, some(_)) =>
      fail error.bad_request("It isn't licensed by the core.", code: "not_per_core")
  }
}
