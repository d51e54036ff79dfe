# Two floors of three apartments each.

floor at 0 0 0 {
  slab concrete 1 at 0 0 -200
  apartment at 0 0 0 {
    door at 1000 0 0 {
      leaf oak 1 at 0 0 0
      hinge steel 1 at 0 0 200
      hinge steel 1 at 0 0 1800
    }
    tile ceramic 1 at 300 2000 0
    screw steel 8 at 500 4000 900
  }
  apartment at 8000 0 0 {  # The same, in another order.
    screw steel 8 at 500 4000 900
    tile ceramic 1 at 300 2000 0
    door at 1000 0 0 {
      hinge steel 1 at 0 0 1800
      hinge steel 1 at 0 0 200
      leaf oak 1 at 0 0 0
    }
  }
  apartment at 16000 0 0 {
    door at 1000 0 0 {
      leaf oak 1 at 0 0 0
      hinge steel 1 at 0 0 200
      hinge steel 1 at 0 0 1800
    }
    tile ceramic 1 at 300 2000 0
    screw steel 8 at 500 4000 900
  }
}

floor at 0 0 3000 {
  slab concrete 1 at 0 0 -200
  apartment at 0 0 0 {
    door at 1000 0 0 {
      leaf oak 1 at 0 0 0
      hinge steel 1 at 0 0 200
      hinge steel 1 at 0 0 1800
    }
    tile ceramic 1 at 300 2000 0
    screw steel 8 at 500 4000 900
  }
  apartment at 8000 0 0 {  # This has a marble tile, and lacks a hinge.
    door at 1000 0 0 {
      leaf oak 1 at 0 0 0
      hinge steel 1 at 0 0 200
    }
    tile marble 1 at 300 2000 0
    screw steel 8 at 500 4000 900
  }
  apartment at 16000 0 0 {
    door at 1000 0 0 {
      leaf oak 1 at 0 0 0
      hinge steel 1 at 0 0 200
      hinge steel 1 at 0 0 1800
    }
    tile ceramic 1 at 300 2000 0
    screw steel 8 at 500 4000 900
  }
}
