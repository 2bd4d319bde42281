survey at 0 s: 5270 m/s along and 5161 across, from 240 paths
survey at 200 s: 5065 m/s along and 4570 across, from 240 paths
survey at 400 s: no speeds: too few of the paths agree on the speeds
survey at 600 s: 4686 m/s along and 3381 across, from 240 paths
event 0: (5.0, -10.0, 60.0) mm, by 5167 m/s along and 4866 across
event 1: (4.8, -9.8, 60.0) mm, by 4828 m/s along and 3827 across
event 2: no location: the event's clock time isn't finite
