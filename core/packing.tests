expect pack([]) == []
expect pack([0, 1, 5]) == [0, 1, 4]
expect pack([254, 509, 1030]) == [254, 255, 0, 255, 255, 11]
