// Why rounding down finds the last mark.
part of marks

// A slot divides an hour, so counting slots from 1970 gives the same marks as counting from the
// hour.
proof fn rounding_down_finds_last_mark(
  supplier: Supplier,
  slot_ms: plan.SlotMs,
  at: Int,
  mark: Int,
) {
  require supplier.slot_ms == slot_ms, mark == at - at.floor_mod(slot_ms)
  claim mark <= at and supplier.is_mark(mark)
  claim every later: Int {
    if later <= at and supplier.is_mark(later) { later <= mark }
  }
}
