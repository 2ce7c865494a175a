name,kg,protein,moisture,undersized
north,18000,14.2,11.8,3.1
south,40000,8.8,11.2,2.4
creek,24500,12.946,12.1,4.2
flat,26000,10.4,13.1,3.6
ridge,22000,13.1,13.3,4.0
gully,9000,11.0,14.6,6.5
