test "each variant fills its own racks, in build order" {
  expect pack(["red", "blue", none, "red", "red", "blue", "blue", "red", "red"], 2) == [
    Rack { variant: "red", number: 1, cars: [0, 3] },
    Rack { variant: "blue", number: 1, cars: [1, 5] },
    Rack { variant: "red", number: 2, cars: [4, 7] },
    Rack { variant: "blue", number: 2, cars: [6] },
    Rack { variant: "red", number: 3, cars: [8] },
  ]
}

expect pack([], 1).is_empty()
expect pack([none, none], 1).is_empty()
expect pack(["a", "a"], Int.max_value()) == [Rack { variant: "a", number: 1, cars: [0, 1] }]
