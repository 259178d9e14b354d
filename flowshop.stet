// Chooses a single order for jobs that all pass through the same stages, allowing for changeovers,
// limited waiting room and jobs that can't wait at all.

pub module

import ./core/shop as shops

pub type Stage = shops.Stage
pub type Job = shops.Job
pub type Shop = shops.Shop
pub type ShopError = shops.ShopError
