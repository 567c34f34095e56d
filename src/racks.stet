// Packs the parts of one kind into racks.

pub type RackSize = Int where it >= 1

// `cars` are places in the build order, from 0. Each variant's racks are numbered from 1.
pub data Rack { variant: Text, number: Int, cars: List<Int> }

// `variants` has the variant that each car needs, or none if it doesn't need this part. A rack is
// filled before the next one of its variant is begun, so only the last may have room left.
pub fn pack(variants: [Text?], size: RackSize) -> List<Rack> {
  claim every rack in result { 1 <= rack.cars.size <= size }
  claim every rack in result { holds_in_order(rack, variants, variants.size) }
  claim every car, variant in variants {
    result.count(rack => rack.cars.has(car)) == if variant is none { 0 } else { 1 }
  }

  var racks = List<Rack>(), newest = Map<Text, Int>()
  for car, needed in variants {
    invariant every variant, index in newest {
      0 <= index < racks.size and racks[index].variant == variant
    }

    invariant every rack in racks { holds_in_order(rack, variants, car) }
    invariant every done in 0..car {
      racks.count(rack => rack.cars.has(done)) == if variants[done] is none { 0 } else { 1 }
    }

    variant = needed else continue
    var number = 1
    if newest.get(variant) is some(index) {
      if racks[index].cars.size < size {
        racks[index].cars.push(car)
        continue
      }

      number = racks[index].number + 1
    }

    newest[variant] = racks.size
    racks.push(Rack { variant, number, cars: [car] })
  }

  racks
}

// The rack's cars are among the first `count`, are in build order, and all need its variant.
pub spec fn holds_in_order(rack: Rack, variants: [Text?], count: Int) -> Bool {
  every slot, car in rack.cars {
    0 <= car < min(count, variants.size)
      and variants[car] == rack.variant
      and (every earlier in 0..slot { rack.cars[earlier] < car })
  }
}
