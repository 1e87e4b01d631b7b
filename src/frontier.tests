test "costs are put in order with their ties, however far apart they are" {
  far = each(1, 1 << (silence_bits - 2))
  many = each(1, 1 << (left_out_bits - 3))
  kinds = [bias + (many << left_out_shift), bias + (far << silence_shift), bias + 2000, 0]
  order = in_order_of_cost(List.filled_by(400, at => kinds[at % 4]))
  expect order == List.filled_by(400, at => 3 - at / 100 + at % 100 * 4)
}
