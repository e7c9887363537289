// The ways of choosing a hole. Each only grows the zone's top when no hole is large enough.
//
// - first_fit takes the lowest hole that fits.
// - next_fit takes the first that fits after the last block that was placed, and wraps around.
// - best_fit takes the lowest hole of the smallest size class that fits. Below 512 bytes, each size
//   has its own class.
// - worst_fit takes the largest hole, and the lowest of those.
pub type Policy = first_fit | next_fit | best_fit | worst_fit

pub const policy_count = Policy.all.size
