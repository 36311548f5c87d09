part,relation,other,vehicle,from,to
KP-2642,replaces,04465-26420,,,
04465-26421,replaces,04465-26420,,,
04465-26422,replaces,04465-26421,,,
OF-220,same as,90915-TD004,,,
TBK-2KD,same as,16100-39485,,,
