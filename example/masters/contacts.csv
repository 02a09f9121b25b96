name,extension
Control room,100
First aid room,112
