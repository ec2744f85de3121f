test "the demo reports what its examples were made to show" {
  expect report().lines() == [
    "sheared: stretches (1.618, 1.000, 0.618), rank 3, turns 26.6 degrees",
    "crushed: stretches (2.000, 1.500, 0.000), rank 2, turns 90.0 degrees",
    "inside out: stretches (1.200, 1.000, -0.500), rank 3, turns 0.0 degrees",
    "stress: values (3.000, 1.000, -4.000), pulls most along (0.707, 0.707, 0.000)",
    "tray: turned 90.0 degrees, moved (5.000, 6.000, 7.000)",
    "wand: its markers are in a line, so it has no unique alignment",
    "box: turned 90.0 degrees, dropped [4], error 0.000",
  ]
}
