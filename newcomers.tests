test "with cells to spare, newcomers choose unless they outnumber the settled items" {
  settled = each(1, 20, 1000)
  expect method_for(each(0, 1, settled), settled, has_spare_cells: true) == :items_choose
  expect method_for(settled + 1, settled, has_spare_cells: true) == :by_map
}

test "with none to spare, the cells choose a lone newcomer, or one to each hundred settled items" {
  (settled, most) = each((1, 1), (199, 1), (200, 2), (1000, 10))
  expect method_for(most, settled, has_spare_cells: false) == :cells_choose
  expect method_for(most + 1, settled, has_spare_cells: false) == :by_map
}
