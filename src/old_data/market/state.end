
649914228 90978 169 2 5278
