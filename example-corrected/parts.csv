part,description
NEW-1,Rear shoes
04465-26420,"Front brake pads, Toyota"
KP-2642,"Front brake pads, copy"
04465-26421,"Front brake pads, Toyota, revised"
04465-26422,"Front brake pads, Toyota, latest"
90915-TD004,"Oil filter, Toyota"
OF-220,"Oil filter, copy"
16100-39485,Water pump
13568-39016,Timing belt
TBK-2KD,Timing belt and water pump kit
41060-VW085,"Front brake pads, Nissan"
BOX-17,Unmarked wheel studs
