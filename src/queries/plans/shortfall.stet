// What a Stock and a Spread have in common. Each sorts a shape's parts into groups, and whatever
// one shape has more of in a group, the other must lack.
import ../../model/shapes { Count }

// Whether the groups' surpluses add up to more than the limit. One below 0 doesn't make up for
// another.
pub inline fn is_over(limit: Count, groups: Size, surplus: fn(Size) -> Int) -> Bool {
  claim result == (range_list(0, groups).sum(group => max(surplus(group), 0)) > limit)

  var spare: Count = limit
  for group in 0..groups {
    invariant range_list(0, group).sum(done => max(surplus(done), 0)) == limit - spare

    lacking = max(surplus(group), 0)
    if lacking > spare { return true }
    spare -= lacking
  }

  false
}
