// A search by halves, over strides or ticks.

pub type Candidate = Int where -1_000_000_000_000 <= it <= 1_000_000_000_000

// The first acceptable number on the way from `wanted` to `fallback`, or else `fallback`. Unless
// `wanted` is acceptable, those that are should all be at the far end.
pub fn nearest(
  wanted: Candidate,
  fallback: Candidate,
  is_acceptable: fn(Candidate) -> Bool,
) -> Candidate {
  claim min(wanted, fallback) <= result <= max(wanted, fallback)
  claim result == fallback or is_acceptable(result)
  claim if is_acceptable(wanted) { result == wanted }

  if is_acceptable(wanted) { return wanted }
  var refused = wanted, found = fallback
  while (found - refused).abs() > 1 {
    // These hold for any test, so the claims don't rest on the order of what it accepts.
    invariant wanted <= refused <= found <= fallback or fallback <= found <= refused <= wanted
    invariant found == fallback or is_acceptable(found)

    middle = (found + refused) / 2
    if is_acceptable(middle) { found = middle } else { refused = middle }
  }

  found
}
