0-9
