// How a product that's licensed by the core counts units.
import json { Json }

pub type Cores = Int where 1 <= it <= 1_024

pub data PerCore is Json { cores_per_unit: Cores, minimum_cores: Cores }
