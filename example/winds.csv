season,lat,lon,from,knots
North-east monsoon,24.6,58.2,310,7
North-east monsoon,24.2,62.5,350,7
North-east monsoon,23.8,66.6,30,8
North-east monsoon,21.4,60.6,15,9
North-east monsoon,20.8,64.9,25,10
North-east monsoon,20.3,69.4,15,10
North-east monsoon,18.6,72.4,355,8
North-east monsoon,18.3,58.1,40,11
North-east monsoon,17.4,62.3,35,13
North-east monsoon,16.8,67.2,25,12
North-east monsoon,15.1,73.0,350,7
North-east monsoon,16.3,54.2,60,10
North-east monsoon,14.1,49.6,75,12
North-east monsoon,12.4,45.3,90,13
North-east monsoon,14.3,57.6,45,15
North-east monsoon,13.6,63.4,38,14
North-east monsoon,12.7,68.8,25,11
North-east monsoon,11.0,75.1,340,5
North-east monsoon,11.9,53.2,50,16
North-east monsoon,10.2,58.8,45,16
North-east monsoon,9.4,64.7,35,13
North-east monsoon,8.6,70.6,25,9
North-east monsoon,7.2,77.4,45,13
North-east monsoon,8.3,51.3,42,19
North-east monsoon,6.4,55.6,40,17
North-east monsoon,5.3,61.2,32,13
North-east monsoon,4.6,67.1,30,9
North-east monsoon,4.1,73.4,50,9
North-east monsoon,4.7,49.0,42,18
North-east monsoon,1.9,45.9,52,17
North-east monsoon,1.8,52.4,30,14
North-east monsoon,0.9,57.8,15,10
North-east monsoon,0.4,63.9,355,7
North-east monsoon,-0.6,70.2,335,6
North-east monsoon,0.6,76.8,10,5
North-east monsoon,-1.2,48.3,28,13
North-east monsoon,-2.3,41.6,50,13
North-east monsoon,-4.2,44.6,22,12
North-east monsoon,-6.2,39.9,20,11
North-east monsoon,-3.4,53.1,350,8
North-east monsoon,-4.9,56.4,320,8
North-east monsoon,-3.8,61.3,315,9
North-east monsoon,-4.7,67.0,295,9
North-east monsoon,-3.9,73.6,285,9
North-east monsoon,-3.3,80.2,280,8
North-east monsoon,-6.6,49.4,330,9
North-east monsoon,-9.1,41.0,5,9
North-east monsoon,-8.7,45.6,335,10
North-east monsoon,-8.9,53.9,290,9
North-east monsoon,-8.1,59.6,275,12
North-east monsoon,-7.9,65.1,285,8
North-east monsoon,-7.4,72.3,290,6
North-east monsoon,-8.2,78.4,250,4
North-east monsoon,-11.8,43.1,340,8
North-east monsoon,-11.3,49.8,270,5
North-east monsoon,-12.3,56.4,175,9
North-east monsoon,-12.0,62.7,20,9
North-east monsoon,-11.6,69.1,100,5
North-east monsoon,-12.5,75.2,120,9
North-east monsoon,-11.9,81.0,130,10
North-east monsoon,-15.1,41.4,20,5
North-east monsoon,-14.8,45.4,315,8
North-east monsoon,-15.6,51.9,110,8
North-east monsoon,-15.7,59.4,92,13
North-east monsoon,-15.3,65.8,90,12
North-east monsoon,-15.9,71.9,100,14
North-east monsoon,-15.5,78.6,112,15
North-east monsoon,5.4,80.9,45,12
North-east monsoon,1.4,81.6,20,6
North-east monsoon,12.6,81.2,45,10
North-east monsoon,16.2,82.0,60,7
North-east monsoon,14.6,42.2,155,15
North-east monsoon,18.4,39.9,345,5
North-east monsoon,21.7,38.2,345,11
North-east monsoon,26.3,53.0,310,11
North-east monsoon,28.2,50.1,320,12
South-west monsoon,24.6,58.2,130,8
South-west monsoon,24.2,62.5,225,14
South-west monsoon,23.8,66.6,250,17
South-west monsoon,21.4,60.6,215,24
South-west monsoon,20.8,64.9,240,23
South-west monsoon,20.3,69.4,252,20
South-west monsoon,18.6,72.4,258,18
South-west monsoon,18.3,58.1,220,27
South-west monsoon,17.4,62.3,232,28
South-west monsoon,16.8,67.2,250,23
South-west monsoon,15.1,73.0,268,16
South-west monsoon,16.3,54.2,215,17
South-west monsoon,14.1,49.6,235,12
South-west monsoon,12.4,45.3,250,14
South-west monsoon,14.3,57.6,225,31
South-west monsoon,13.6,63.4,240,27
South-west monsoon,12.7,68.8,262,20
South-west monsoon,11.0,75.1,285,13
South-west monsoon,11.9,53.2,208,32
South-west monsoon,10.2,58.8,228,28
South-west monsoon,9.4,64.7,250,21
South-west monsoon,8.6,70.6,275,15
South-west monsoon,7.2,77.4,275,17
South-west monsoon,8.3,51.3,212,30
South-west monsoon,6.4,55.6,222,24
South-west monsoon,5.3,61.2,240,17
South-west monsoon,4.6,67.1,260,11
South-west monsoon,4.1,73.4,268,10
South-west monsoon,4.7,49.0,208,24
South-west monsoon,1.9,45.9,200,20
South-west monsoon,1.8,52.4,198,18
South-west monsoon,0.9,57.8,198,12
South-west monsoon,0.4,63.9,190,7
South-west monsoon,-0.6,70.2,195,4
South-west monsoon,0.6,76.8,240,7
South-west monsoon,-1.2,48.3,180,19
South-west monsoon,-2.3,41.6,175,16
South-west monsoon,-4.2,44.6,165,18
South-west monsoon,-6.2,39.9,165,13
South-west monsoon,-3.4,53.1,155,16
South-west monsoon,-4.9,56.4,140,15
South-west monsoon,-3.8,61.3,138,12
South-west monsoon,-4.7,67.0,125,11
South-west monsoon,-3.9,73.6,130,7
South-west monsoon,-3.3,80.2,135,6
South-west monsoon,-6.6,49.4,145,19
South-west monsoon,-9.1,41.0,158,13
South-west monsoon,-8.7,45.6,145,17
South-west monsoon,-8.9,53.9,130,20
South-west monsoon,-8.1,59.6,122,19
South-west monsoon,-7.9,65.1,118,18
South-west monsoon,-7.4,72.3,118,15
South-west monsoon,-8.2,78.4,115,16
South-west monsoon,-11.8,43.1,160,12
South-west monsoon,-11.3,49.8,135,22
South-west monsoon,-12.3,56.4,120,20
South-west monsoon,-12.0,62.7,112,20
South-west monsoon,-11.6,69.1,112,20
South-west monsoon,-12.5,75.2,112,20
South-west monsoon,-11.9,81.0,115,19
South-west monsoon,-15.1,41.4,175,12
South-west monsoon,-14.8,45.4,130,8
South-west monsoon,-15.6,51.9,135,17
South-west monsoon,-15.7,59.4,115,19
South-west monsoon,-15.3,65.8,110,19
South-west monsoon,-15.9,71.9,110,19
South-west monsoon,-15.5,78.6,112,19
South-west monsoon,5.4,80.9,255,18
South-west monsoon,1.4,81.6,238,10
South-west monsoon,12.6,81.2,225,14
South-west monsoon,16.2,82.0,245,14
South-west monsoon,14.6,42.2,325,10
South-west monsoon,18.4,39.9,325,11
South-west monsoon,21.7,38.2,330,12
South-west monsoon,26.3,53.0,305,8
South-west monsoon,28.2,50.1,320,12
