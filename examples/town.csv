street,first,last,parity,route
Main St,1,99,odd,C001
Main St,2,12,even,C002
Main St,12A,98,even,C003
Elm St,1,40,mixed,C001
