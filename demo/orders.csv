order,customer,product,units
F1,C100,BEANS,30
F1,C100,RICE,5
F2,C200,OIL,24
F2,C200,TEA,10
F2,C200,BEANS,4
F3,C999,RICE,8
