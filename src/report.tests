fn stretch(start: F64, end: F64, ground: Ground) -> Stretch { Stretch { start, end, ground } }

test "legs share a scale, and incomplete ground never looks low" {
  route = routes.parse("route Pass\n0 0 A\n1 1 B\n2 2 C")[0]
  first = [stretch(0.0, 1852.0, Ground { top: -3 }), stretch(1852.0, 2778.0, Ground { top: 2001 })]
  second = [
    stretch(0.0, 1852.0, Ground { top: 4000 }),
    stretch(1852.0, 3704.0, Ground { top: 1000, is_incomplete: true }),
  ]

  expect describe_route(route, [first, second]) == """

    Pass, leg 1: A to B
    from nm  to nm  top ft
       0.00   1.00      -3
       1.00   1.50   2,001  #####################
    Highest: 2,001 ft.

    Pass, leg 2: B to C
    from nm  to nm  top ft
       0.00   1.00   4,000  ########################################
       1.00   2.00   1,000  ##########?????????????????????????????? INCOMPLETE
    Highest measured: 4,000 ft. INCOMPLETE: unmeasured ground may be higher.

    """
}

test "a leg with no data has no height, and a name can't hide that from the terminal" {
  route = routes.parse("route Out\u{1b}[8m\n0 0 A\n1 1 B")[0]
  expect describe_route(route, [[stretch(0.0, 926.0, heights.unmeasured)]]) == """

    Out\u{fffd}[8m, leg 1: A to B
    from nm  to nm   top ft
       0.00   0.50  unknown  ???????????????????????????????????????? INCOMPLETE
    INCOMPLETE: none of this leg was measured.

    """
}

expect to_meters(0.5) == 926.0
