// The terms in which the round trip is proved. `path_of` shows that its path has a trail that gives
// the number, and `number_of` that it returns the number of any such trail.
part of numbering

// An item on the way down a path, and how many numbers come before it.
spec data Visit { spot: Spot, shape: ShapeId, earlier: Int }
spec data Trail { visits: List<Visit> }

spec fn Numbering.steps_down(self, from: Visit, step: Step, to: Visit) -> Bool {
  if not step.names(@index, from.shape, to.spot) { return false }
  placements = @index.shapes[from.shape].placements
  to.shape == placements[to.spot.slot].shape
    and to.earlier
      == from.earlier
        + Int(@is_numbered[from.shape])
        + ranking.before(placements, to.spot, child => @weights[child])
}

// Whether these are the visits that the path makes, beginning with the root.
spec fn Numbering.is_trail(self, path: [Step], trail: Trail) -> Bool {
  trail.visits.size == path.size + 1
    and trail.visits[0].shape == @index.shapes.size - 1
    and trail.visits[0].earlier == 0
    and every depth in 0..path.size {
      @steps_down(trail.visits[depth], path[depth], trail.visits[depth + 1])
    }
}

spec fn Numbering.gives_number(self, path: [Step], trail: Trail, number: Int) -> Bool {
  @is_trail(path, trail)
    and @is_numbered.get(trail.visits[path.size].shape) == true
    and trail.visits[path.size].earlier + 1 == number
}
