test "blocks take the slots that are left, in order" (defects: List<u8>) {
  slips = Slips(defects.map(slot => Size(slot)))
  var block = 0
  for slot in 0..300 {
    if defects.any(defect => Int(defect) == slot) {
      expect slips.block_in(slot) is none
    } else {
      expect slips.block_in(slot) == block and slips.slot_of(block) == slot
      block += 1
    }
  }

  expect slips.count() == 300 - block
}
