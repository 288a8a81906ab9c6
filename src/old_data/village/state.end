
4013002950 11086 9 4 7977
