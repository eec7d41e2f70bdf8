Size,Paper,Pickup,Post,Express,Overseas
A5,Matte,12.50,13.75,16.90,20.00
A5,Gloss,14.00,15.40,18.90,22.40
A5,Canvas,,,,
A4,Matte,17.50,19.25,23.65,28.00
A4,Gloss,19.60,21.55,26.45,31.35
A4,Canvas,32.40,35.60,4.37,51.80
A3,Matte,26.90,29.55,36.30,43.00
A3,Gloss,30.10,31.30,40.65,48.15
A3,Canvas,49.70,54.70,67.10,79.55
A2,Matte,41.25,45.40,55.70,79.20
A2,Gloss,46.20,50.80,62.35,88.70
A2,Canvas,76.30,83.95,103.00,146.50
A1,Matte,59.95,71.50,87.75,124.80
A1,Gloss,72.80,80.10,98.30,139.80
A1,Canvas,120.25,132.30,162.35,230.90
