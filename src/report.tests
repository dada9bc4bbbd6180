expect with_places(12.5, 2) == "12.50"
expect with_places(120, 0) == "120"
expect with_places(0.000000001, 9) == "0.000000001"
