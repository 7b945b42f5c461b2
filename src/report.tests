fn stretch(start: F64, end: F64, ground: Ground) -> Stretch { Stretch { start, end, ground } }

test "legs share a scale, and incomplete ground never looks low" {
  route = routes.parse("route Pass\n0 0 A\n1 1 B\n2 2 C")[0]
  first = [stretch(0.0, 1852.0, Ground { top: -3 }), stretch(1852.0, 2778.0, Ground { top: 2001 })]
  second = [
    stretch(0.0, 1852.0, Ground { top: 4000 }),
    stretch(1852.0, 3704.0, Ground { top: 1000, is_incomplete: true }),
  ]

  expect describe_route(route, [first, second]) == """

    Pass, leg 1: A to B
    from nm  to nm  top ft
       0.00   1.00      -3
       1.00   1.50   2,001  #####################
    Highest: 2,001 ft.

    Pass, leg 2: B to C
    from nm  to nm  top ft
       0.00   1.00   4,000  ########################################
       1.00   2.00   1,000  ##########?????????????????????????????? INCOMPLETE
    Highest measured: 4,000 ft. INCOMPLETE: unmeasured ground may be higher.

    """
}

test "a leg with no data has no height, and a name can't hide that from the terminal" {
  route = routes.parse("route Out\u{1b}[8m\n0 0 A\n1 1 B")[0]
  expect describe_route(route, [[stretch(0.0, 926.0, heights.unmeasured)]]) == """

    Out\u{fffd}[8m, leg 1: A to B
    from nm  to nm   top ft
       0.00   0.50  unknown  ???????????????????????????????????????? INCOMPLETE
    INCOMPLETE: none of this leg was measured.

    """
}

// A profile whose rows are each a nautical mile long.
fn by_the_mile(grounds: [Ground]) -> List<Stretch> {
  List.filled_by(grounds.size, i => stretch(F64(i) * 1852.0, F64(i + 1) * 1852.0, grounds[i]))
}

test "low rows are left out, and a leg with none left keeps its title and its last line" {
  route = routes.parse("route Pass\n0 0 A\n1 1 B\n2 2 C")[0]
  first = by_the_mile([Ground { top: 2999 }, Ground { top: -3 }])
  second = by_the_mile([3000, 3000, 2999, 4000].map(feet => Ground { top: i16(feet) }))
  expect describe_route(route, [first, second], hide_below: 3000) == """

    Pass, leg 1: A to B
    Highest: 2,999 ft.

    Pass, leg 2: B to C
    from nm  to nm  top ft
       0.00   1.00   3,000  ##############################
       1.00   2.00   3,000  ##############################
       3.00   4.00   4,000  ########################################
    Highest: 4,000 ft.

    """
}

test "a row with unmeasured ground is never left out" {
  route = routes.parse("route Pass\n0 0 A\n1 1 B")[0]
  grounds = [Ground { top: 1000, is_incomplete: true }, Ground { top: 4000 }, heights.unmeasured]
  expect describe_route(route, [by_the_mile(grounds)], hide_below: 30_000) == """

    Pass, leg 1: A to B
    from nm  to nm   top ft
       0.00   1.00    1,000  ##########?????????????????????????????? INCOMPLETE
       2.00   3.00  unknown  ???????????????????????????????????????? INCOMPLETE
    Highest measured: 4,000 ft. INCOMPLETE: unmeasured ground may be higher.

    """
}

test "a row below sea level is lower than 0, and once it's left out it widens no column" {
  route = routes.parse("route Pass\n0 0 A\n1 1 B")[0]
  stretches = [
    stretch(0.0, 1852.0, Ground { top: 0 }),
    stretch(1852.0, 185_200.0, Ground { top: -1 }),
  ]
  expect describe_route(route, [stretches], hide_below: 0) == """

    Pass, leg 1: A to B
    from nm  to nm  top ft
       0.00   1.00       0
    Highest: 0 ft.

    """
}
