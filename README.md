# disks
A Stet package that computes the area and the boundary of overlapping disks, at each depth of coverage.
