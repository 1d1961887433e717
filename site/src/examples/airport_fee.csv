trips,city,price,airport_fee
412,Austin,8.5,2
365,Austin,11,2
301,Austin,14,2
530,Boston,10,3.25
462,Boston,13.5,3.25
388,Boston,16.75,3.25
610,Chicago,9.5,5
574,Chicago,12.5,5
