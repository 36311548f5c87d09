part,count,comment
04465-26420,2,
KP-2642,10,shelf 3
KP-2642,4,under the counter
04465-26422,6,
90915-TD004,5,
OF-220,24,
13568-39016,1,
TBK-2KD,3,
41060-VW085,4,
BOX-17,40,
