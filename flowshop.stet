// Chooses a single order for jobs that all pass through the same stages, allowing for changeovers,
// limited waiting room and jobs that can't wait at all.

pub module

import ./core/replay as replays
import ./core/shop as shops
import ./core/timetable as timetables

pub type Stage = shops.Stage
pub type Job = shops.Job
pub type Shop = shops.Shop
pub type ShopError = shops.ShopError
pub type Timetable = timetables.Timetable
pub type Row = timetables.Row
pub type Visit = timetables.Visit
pub type OrderError = replays.OrderError

// Returns the timetable for an order, which has to have each job's number exactly once.
pub fn replay(shop: Shop, order: [Int]) -> Timetable fails OrderError {
  replays.replay(shop, order)
}
