Late Jazz, all the tracks
