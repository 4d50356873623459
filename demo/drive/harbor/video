Harbor Lights, the picture
