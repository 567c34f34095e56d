// Packs the parts of one kind into racks.

pub type RackSize = Int where it >= 1

// `cars` are places in the build order, from 0. Each variant's racks are numbered from 1.
pub data Rack { variant: Text, number: Int, cars: List<Int> }

// `variants` has the variant that each car needs, or none if it doesn't need this part. A rack is
// filled before the next one of its variant is begun, so only the last may have room left.
pub fn pack(variants: [Text?], size: RackSize) -> List<Rack> {
  claim every rack in result { 1 <= rack.cars.size <= size }
  claim every rack in result { holds_in_order(rack, variants, variants.size) }
  claim every car, variant in variants {
    result.count(rack => rack.cars.has(car)) == if variant is none { 0 } else { 1 }
  }

  claim every rack in result { is_filled_in_turn(rack, variants, size) }
  claim every later in 0..result.size {
    every earlier in 0..later { result[earlier].cars[0] < result[later].cars[0] }
  }

  claim result.map(rack => rack.cars[0]) == first_cars(variants, size, variants.size)

  var racks = List<Rack>(), newest = Map<Text, Int>()
  for car, needed in variants {
    invariant every variant, index in newest {
      0 <= index < racks.size
        and racks[index].variant == variant
        and needing(variants, variant, car) == racks[index].ahead(size) + racks[index].cars.size
    }

    invariant every variant: Text { newest.has(variant) or needing(variants, variant, car) == 0 }
    invariant every rack in racks {
      1 <= rack.cars.size <= size and takes_turns(rack, variants, size)
    }

    invariant every index, rack in racks {
      rack.cars.size == size or newest.get(rack.variant) == index
    }

    invariant every later in 0..racks.size {
      every earlier in 0..later { racks[earlier].cars[0] < racks[later].cars[0] }
    }

    invariant racks.map(rack => rack.cars[0]) == first_cars(variants, size, car)

    invariant every rack in racks { holds_in_order(rack, variants, car) }
    invariant every done in 0..car {
      racks.count(rack => rack.cars.has(done)) == if variants[done] is none { 0 } else { 1 }
    }

    variant = needed else continue
    var number = 1
    if newest.get(variant) is some(index) {
      if racks[index].cars.size < size {
        racks[index].cars.push(car)
        continue
      }

      number = racks[index].number + 1
    }

    newest[variant] = racks.size
    racks.push(Rack { variant, number, cars: [car] })
  }

  racks
}

// How many of the first `count` cars need this variant.
pub spec fn needing(variants: [Text?], variant: Text, count: Int) -> Int {
  variants[..count.clamp(0, variants.size)].count(needed => needed == variant)
}

// How many parts the full racks with lower numbers hold.
spec fn Rack.ahead(self, size: RackSize) -> Int { (@number - 1) * size }

spec fn takes_turns(rack: Rack, variants: [Text?], size: RackSize) -> Bool {
  every index, car in rack.cars {
    needing(variants, rack.variant, car) == rack.ahead(size) + index
  }
}

// The rack takes up where the full racks before it left off, skips no car, and only has room left
// if no other car needs its variant.
pub spec fn is_filled_in_turn(rack: Rack, variants: [Text?], size: RackSize) -> Bool {
  takes_turns(rack, variants, size)
    and (rack.cars.size == size
      or rack.ahead(size) + rack.cars.size == needing(variants, rack.variant, variants.size))
}

// All that `pack` claims of each rack.
pub spec fn is_packed(rack: Rack, variants: [Text?], size: RackSize) -> Bool {
  1 <= rack.cars.size <= size
    and holds_in_order(rack, variants, variants.size)
    and is_filled_in_turn(rack, variants, size)
}

// Those of the first `count` cars that need a new rack, since the cars ahead have used up whole
// ones.
pub spec fn first_cars(variants: [Text?], size: RackSize, count: Int) -> [Int] {
  range_list(0, count).filter(
    car => variants.get(car) is some(some(variant)) and needing(variants, variant, car) % size == 0
  )
}

// The rack's cars are among the first `count`, are in build order, and all need its variant.
pub spec fn holds_in_order(rack: Rack, variants: [Text?], count: Int) -> Bool {
  every index, car in rack.cars {
    0 <= car < min(count, variants.size)
      and variants[car] == rack.variant
      and (every earlier in 0..index { rack.cars[earlier] < car })
  }
}
