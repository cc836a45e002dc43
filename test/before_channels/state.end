
149920358 7753 11 2 4221
