kit,part,quantity
TBK-2KD,16100-39485,1
TBK-2KD,13568-39016,1
