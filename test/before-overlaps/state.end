
161784550 4254 20 2 2300
