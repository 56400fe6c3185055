{"available": 12}
