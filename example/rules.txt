join m b = mb
