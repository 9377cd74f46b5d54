customer,plan,units,days
ada,starter,5000,10
ada,bulk,70000,20
