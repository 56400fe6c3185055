{"available": 0}
