
3282129303 9543 16 2 4682
