// Why there's only one way to pack a rack.
part of racks

pub proof fn first_car_fixes_rack(one: Rack, other: Rack, variants: [Text?], size: RackSize) {
  require is_packed(one, variants, size), is_packed(other, variants, size)
  require one.cars[0] == other.cars[0]
  claim one == other

  prove one.variant == other.variant and one.ahead(size) == other.ahead(size)

  prove one.cars.size == other.cars.size
}
