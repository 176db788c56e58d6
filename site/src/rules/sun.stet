// The clock counts seconds since the ant left the nest, at ten minutes to noon.
pub const noon = 600

// How long the shadows are, as a percentage of their length when she set out.
pub fn shadow_percent(now: Int) -> Int {
  claim 0 <= result <= 100

  (noon - now.clamp(0, noon)) * 100 / noon
}

// The seconds that a road takes longer because there's less shade to run through.
pub fn glare(now: Int) -> Int {
  claim 0 <= result <= 10

  (100 - shadow_percent(now)) / 10
}

// The longest that she can stand still before the shadow that she's in has left her.
pub fn longest_wait(now: Int) -> Int { shadow_percent(now) * 2 }

pub proof fn shadows_only_shrink(earlier: Int, later: Int) {
  require earlier <= later
  claim shadow_percent(later) <= shadow_percent(earlier)
  claim glare(later) >= glare(earlier)
}

expect [0, 300, 600, 640].map(shadow_percent) == [100, 50, 0, 0]
expect [0, 54, 60, 300, 600].map(glare) == [0, 0, 1, 5, 10]
expect [300, 540, 600].map(longest_wait) == [100, 20, 0]
