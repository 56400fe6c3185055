{"available": 300, "valid_for_ms": 5000}
