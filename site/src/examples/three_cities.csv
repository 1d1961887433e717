trips,price,city,hour
412,8.5,Austin,8
365,11,Austin,13
448,9.25,Austin,18
301,14,Austin,22
530,10,Boston,7
462,13.5,Boston,12
505,15,Boston,17
388,16.75,Boston,23
610,12.5,Chicago,9
574,12.5,Chicago,14
655,12.5,Chicago,19
