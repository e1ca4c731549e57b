// The parts of the game that every player is told: its calendar, its racks and its suppliers.

pub const last_day = 120

pub type Day = Int where 1 <= it <= last_day

// An order for a batch takes `lead_days` to arrive.
pub table Batch | letter: Str | lead_days: Lead {
  a             | "A"         | 3
  b             | "B"         | 5
  c             | "C"         | 8
}

pub const longest_lead = 8

pub type Lead = Int where 1 <= it <= longest_lead

pub const rack_count = 3
pub const bays_per_rack = 8
pub const bay_count = rack_count * bays_per_rack

pub type Bay = Int where 0 <= it < bay_count

pub const all_bays: List<Bay> = List.filled_by(bay_count, bay => bay)

// What players call a bay. Bay 203 is the third in the second rack.
pub fn bay_label(bay: Bay) -> Int { (bay / bays_per_rack + 1) * 100 + bay % bays_per_rack + 1 }

// Neighboring bays mirror each other.
pub fn partner_of(bay: Bay) -> Bay {
  claim result != bay and result / 2 == bay / 2

  if bay % 2 == 0 { bay + 1 } else { bay - 1 }
}

// The batches take turns along the racks, so mirror partners are never from the same one.
pub fn batch_of(bay: Bay) -> Batch { Batch.all[bay % 3] }

const bays_by_batch: List<List<Bay>> =
  Batch.all.map(batch => all_bays.filter(bay => batch_of(bay) == batch))

pub fn bays_of(batch: Batch) -> [Bay] { bays_by_batch[Int(batch)] }

// The most spares of one batch that may be on the shelf and on order together.
pub const max_stock = 99

// What a player pays for, in points.
pub table Charge | title: Str          | price: Price {
  purchase       | "drives bought"     | 20
  early_swap     | "early swaps"       | 10
  waste          | "drive-days wasted" | 1
  failure        | "failures"          | 150
  downtime       | "bay-days down"     | 10
  data_loss      | "data losses"       | 500
}

pub type Price = Int where 1 <= it <= 1000

// A failure costs more than a planned swap.
claim Charge.failure.price > Charge.early_swap.price
