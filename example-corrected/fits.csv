part,fit,vehicle,from,to,comment
04465-26420,fits,Hiace diesel,,,
04465-26420,fits,Hiace petrol,,,
04465-26422,does not fit,Hiace diesel,,2007,fouls the early caliper
90915-TD004,fits,Hiace diesel,,,
OF-220,fits,Hiace diesel,,2013,
OF-220,fits,Caravan E25,,,
16100-39485,fits,Hiace diesel,,,
13568-39016,fits,Hiace diesel,,,
TBK-2KD,fits,Hiace diesel,,,
41060-VW085,fits,Caravan E25,,,
