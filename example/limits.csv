placement,headline,description,small print,wide
search,30,90,60,2
banner,23,45,0,1
