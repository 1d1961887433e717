trips,city,week,treated,post,price
412,Austin,1,no,no,8.5
398,Austin,2,no,no,9
377,Austin,3,no,yes,12
421,Austin,4,no,yes,9.5
530,Boston,1,yes,no,10
471,Boston,2,yes,no,14
584,Boston,3,yes,yes,11
562,Boston,4,yes,yes,13.5
610,Chicago,1,no,no,7
528,Chicago,2,no,no,13
603,Chicago,3,no,yes,9
595,Chicago,4,no,yes,10.25
