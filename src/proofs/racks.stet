// Why there's only one way to pack a rack.
part of racks

pub proof fn first_car_fixes_rack(one: Rack, other: Rack, variants: [Text?], size: RackSize) {
  require is_packed(one, variants, size), is_packed(other, variants, size)
  require one.cars[0] == other.cars[0]
  claim one == other

  prove one.variant == other.variant and one.ahead(size) == other.ahead(size)
  prove one.number == other.number

  need_is_counted(variants, one.variant, one.cars[one.cars.size - 1], variants.size)
  need_is_counted(variants, one.variant, other.cars[other.cars.size - 1], variants.size)
  prove one.cars.size == other.cars.size
  prove every slot, car in one.cars { car == other.cars[slot] } by {
    need_is_counted(variants, one.variant, car, other.cars[slot])
    need_is_counted(variants, one.variant, other.cars[slot], car)
  }
}

proof fn need_is_counted(variants: [Text?], variant: Text, car: Int, count: Int) {
  require 0 <= car < variants.size, variants[car] == variant
  claim if car < count {
    needing(variants, variant, car) < needing(variants, variant, count)
  }
}
