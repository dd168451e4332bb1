
747486324 3982 19 2 3091
