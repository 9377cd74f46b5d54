customer,plan,units,days
ada,starter,12500,30
bo,starter,700,15
cy,starter,90000,30
"Dee, Inc.",bulk,100000,30
eve,bulk,100001,30
