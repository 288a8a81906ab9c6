// What it costs to get logs to a buyer, in whole rupiah.
import ./timber { Liters }

pub type DeliveryCost = Int
  where 0 <= it <= 100_000_000, "Enter an amount from 0 to 100,000,000 rupiah."

pub type VolumeCost = Int
  where 0 <= it <= 10_000_000, "Enter an amount from 0 to 10,000,000 rupiah."

pub data Haulage { per_delivery: DeliveryCost, per_cubic_meter: VolumeCost }

// What one log adds to a delivery, leaving off any part of a rupiah.
pub fn Haulage.for_log(self, volume: Liters) -> Int { @per_cubic_meter * volume / 1_000 }
