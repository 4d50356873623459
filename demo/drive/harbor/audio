Harbor Lights, the sound
