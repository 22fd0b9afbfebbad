expect is_in_order([]) and is_in_order([4]) and is_in_order([0, 2, 3])
expect not is_in_order([0, 2, 2]) and not is_in_order([0, 3, 2])
