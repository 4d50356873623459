Glacier Run, the picture
