vehicle,from,to
Hiace diesel,2005,2018
Hiace petrol,2005,2018
Caravan E25,2001,2012
