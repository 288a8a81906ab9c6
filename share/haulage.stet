// What it costs to get logs to a buyer, in whole rupiah.

pub type DeliveryCost = Int
  where 0 <= it <= 100_000_000, "Enter an amount from 0 to 100,000,000 rupiah."

pub type VolumeCost = Int
  where 0 <= it <= 10_000_000, "Enter an amount from 0 to 10,000,000 rupiah."

pub data Haulage { per_delivery: DeliveryCost, per_cubic_meter: VolumeCost }
