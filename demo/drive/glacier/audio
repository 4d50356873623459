Glacier
